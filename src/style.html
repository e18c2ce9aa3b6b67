<style>
text { font: 12px Helvetica, Arial, sans-serif; fill: #1f2933; }
.paper { fill: #fff; }
.halo { paint-order: stroke; stroke: #fff; stroke-width: 3px; stroke-linejoin: round; }
.title { font-size: 24px; font-weight: bold; }
.heading { font-size: 14px; font-weight: bold; text-anchor: middle; }
.note { font-size: 11px; fill: #616e7c; text-anchor: middle; }
.tick { font-size: 11px; text-anchor: end; }
.footer { fill: #616e7c; }
.better { font-size: 11px; font-weight: bold; fill: #52606d; }
.rule { stroke: #323f4b; }
.need { font-weight: bold; fill: #18794e; text-anchor: middle; }
.band { fill: #30a46c; fill-opacity: 0.2; stroke: #18794e; stroke-opacity: 0.6; }
.cross { fill: none; stroke: #c2570c; stroke-width: 1.3px; }
.slot { fill: #fff; stroke: #616e7c; }
.section { font-size: 17px; font-weight: bold; }
.remark, .column, .key { fill: #52606d; }
.label, .name { font-weight: bold; }
.stripe { fill: #f3f5f8; }
.badge { fill: currentColor; }
.number { font-size: 10px; font-weight: bold; fill: #fff; text-anchor: middle; }
.leader { fill: none; stroke: currentColor; }
.failed { font-weight: bold; fill: #a8480a; }
.shortfall { fill: #a8480a; }
polyline { fill: none; stroke-linejoin: round; stroke-linecap: round; }
.unsuitable { stroke: #9aa5b1; stroke-opacity: 0.2; stroke-width: 0.8px; }
.near-miss { stroke: #e08a1e; stroke-opacity: 0.42; stroke-width: 0.9px; stroke-dasharray: 4 3; }
.beaten { stroke: #7692b0; stroke-opacity: 0.5; stroke-width: 1px; }
.finalist { stroke: currentColor; stroke-width: 2.6px; }
.sample { stroke-opacity: 0.8; }
polyline:hover { stroke-opacity: 1; stroke-width: 4px; }
.color0 { color: #1558d6; }
.color1 { color: #d1204b; }
.color2 { color: #0b8a5c; }
.color3 { color: #7b2fc4; }
.color4 { color: #0a95b5; }
.color5 { color: #d63fb0; }
.color6 { color: #5f8a00; }
.color7 { color: #16275e; }
.color8 { color: #8a4a21; }
.color9 { color: #6b6fe8; }
.crowded .finalist, .crowded .badge { color: #1558d6; }
.crowded .finalist:not(:hover) { stroke-width: 1.2px; stroke-opacity: 0.5; }
</style>
