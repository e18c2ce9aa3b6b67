<style>
text { font: 12px Helvetica, Arial, sans-serif; fill: #1f2933; }
.paper { fill: #fff; }
.halo { paint-order: stroke; stroke: #fff; stroke-width: 3px; stroke-linejoin: round; }
.title { font-size: 24px; font-weight: bold; }
.summary { font-size: 14px; fill: #52606d; }
.heading { font-size: 14px; font-weight: bold; text-anchor: middle; }
.note { font-size: 11px; fill: #616e7c; text-anchor: middle; }
.tick { font-size: 11px; text-anchor: end; }
.footer { fill: #616e7c; }
.rule { stroke: #323f4b; }
.slot { fill: #fff; stroke: #616e7c; }
polyline { fill: none; stroke-linejoin: round; stroke-linecap: round; }
polyline.part { stroke: #486581; stroke-opacity: 0.4; }
polyline.part:hover { stroke: #000; stroke-opacity: 1; stroke-width: 3px; }
</style>
