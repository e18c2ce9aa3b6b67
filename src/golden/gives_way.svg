<svg xmlns="http://www.w3.org/2000/svg" width="1200" height="922" viewBox="0 0 1200 922" class="sparse">
<title>Parts on parallel axes</title>
<style>
text { font: 12px Helvetica, Arial, sans-serif; fill: #1f2933; }
.paper { fill: #fff; }
.halo { paint-order: stroke; stroke: #fff; stroke-width: 3px; stroke-linejoin: round; }
.title { font-size: 24px; font-weight: bold; }
.heading { font-size: 14px; font-weight: bold; text-anchor: middle; }
.note { font-size: 11px; fill: #616e7c; text-anchor: middle; }
.tick { font-size: 11px; text-anchor: end; }
.footer { fill: #616e7c; }
.better { font-size: 11px; font-weight: bold; fill: #52606d; }
.rule { stroke: #323f4b; }
.need { font-weight: bold; fill: #18794e; text-anchor: middle; }
.band { fill: #30a46c; fill-opacity: 0.2; stroke: #18794e; stroke-opacity: 0.6; }
.cross { fill: none; stroke: #c2570c; stroke-width: 1.3px; }
.slot { fill: #fff; stroke: #616e7c; }
.section { font-size: 17px; font-weight: bold; }
.remark, .column, .key { fill: #52606d; }
.label, .name { font-weight: bold; }
.stripe { fill: #f3f5f8; }
.badge { fill: currentColor; }
.number { font-size: 10px; font-weight: bold; fill: #fff; text-anchor: middle; }
.leader { fill: none; stroke: currentColor; }
.failed { font-weight: bold; fill: #a8480a; }
.shortfall { fill: #a8480a; }
polyline { fill: none; stroke-linejoin: round; stroke-linecap: round; }
.unsuitable { stroke: #9aa5b1; stroke-opacity: 0.2; stroke-width: 0.8px; }
.near-miss { stroke: #e08a1e; stroke-opacity: 0.42; stroke-width: 0.9px; stroke-dasharray: 4 3; }
.beaten { stroke: #7692b0; stroke-opacity: 0.5; stroke-width: 1px; }
.finalist { stroke: currentColor; stroke-width: 2.6px; }
.sample { stroke-opacity: 0.8; }
polyline:hover { stroke-opacity: 1; stroke-width: 4px; }
.color0 { color: #1558d6; }
.color1 { color: #d1204b; }
.color2 { color: #0b8a5c; }
.color3 { color: #7b2fc4; }
.color4 { color: #0a95b5; }
.color5 { color: #d63fb0; }
.color6 { color: #5f8a00; }
.color7 { color: #16275e; }
.color8 { color: #8a4a21; }
.color9 { color: #6b6fe8; }
.crowded .finalist, .crowded .badge { color: #1558d6; }
.crowded .finalist:not(:hover) { stroke-width: 1.2px; stroke-opacity: 0.5; }
</style>
<rect class="paper" width="1200" height="922"/>
<text class="title" x="40" y="50">Parts on parallel axes</text>
<line class="finalist color0 sample" x1="40" y1="84" x2="65" y2="84"/><text class="key" x="72" y="88">3 finalists</text>
<line class="beaten sample" x1="166" y1="84" x2="191" y2="84"/><text class="key" x="198" y="88">0 suitable but beaten</text>
<line class="near-miss sample" x1="356" y1="84" x2="381" y2="84"/><text class="key" x="388" y="88">0 near misses</text>
<line class="unsuitable sample" x1="497" y1="84" x2="522" y2="84"/><text class="key" x="529" y="88">0 failing two or more</text>

<polyline class="finalist color0" points="124,190.000 130,190.000 930,190.000 936,190.000"><title>c</title></polyline>
<polyline class="finalist color1" points="124,420.000 130,420.000 930,420.000 936,420.000"><title>b</title></polyline>
<polyline class="finalist color2" points="124,650.000 130,650.000 930,650.000 936,650.000"><title>a</title></polyline>
<path class="leader color2" d="M936,650.000 C972,650.000 962,650.000 998,650.000"/>
<g class="color2"><rect class="badge" x="998" y="642.000" width="26" height="16" rx="8"/>
<text class="number" x="1011" y="654.000">3</text></g>
<text class="label" x="1030" y="654.000">a</text>
<path class="leader color1" d="M936,420.000 C972,420.000 962,420.000 998,420.000"/>
<g class="color1"><rect class="badge" x="998" y="412.000" width="26" height="16" rx="8"/>
<text class="number" x="1011" y="424.000">2</text></g>
<text class="label" x="1030" y="424.000">b</text>
<path class="leader color0" d="M936,190.000 C972,190.000 962,190.000 998,190.000"/>
<g class="color0"><rect class="badge" x="998" y="182.000" width="26" height="16" rx="8"/>
<text class="number" x="1011" y="194.000">1</text></g>
<text class="label" x="1030" y="194.000">c</text>

<g class="axis"><title>Load</title>
<text class="heading" x="130" y="140">Load</text>
<text class="note" x="130" y="156"></text>
<text class="need" x="130" y="173"></text>
<line class="rule" x1="130" y1="190" x2="130" y2="650"/>
<text class="better halo" x="142" y="194">▲ better</text>
<line class="rule" x1="125" y1="650.000" x2="130" y2="650.000"/>
<text class="tick halo" x="120" y="654.000">10</text>
<line class="rule" x1="125" y1="190.000" x2="130" y2="190.000"/>
<text class="tick halo" x="120" y="194.000">30</text>
<line class="rule" x1="125" y1="535.000" x2="130" y2="535.000"/>
<text class="tick halo" x="120" y="539.000">15</text>
<line class="rule" x1="125" y1="420.000" x2="130" y2="420.000"/>
<text class="tick halo" x="120" y="424.000">20</text>
<line class="rule" x1="125" y1="305.000" x2="130" y2="305.000"/>
<text class="tick halo" x="120" y="309.000">25</text>
</g>
<g class="axis"><title>Price</title>
<text class="heading" x="930" y="140">Price</text>
<text class="note" x="930" y="156"></text>
<text class="need" x="930" y="173"></text>
<line class="rule" x1="930" y1="190" x2="930" y2="650"/>
<text class="better halo" x="942" y="654">▼ better</text>
<line class="rule" x1="925" y1="650.000" x2="930" y2="650.000"/>
<text class="tick halo" x="920" y="654.000">10</text>
<line class="rule" x1="925" y1="190.000" x2="930" y2="190.000"/>
<text class="tick halo" x="920" y="194.000">30</text>
<line class="rule" x1="925" y1="535.000" x2="930" y2="535.000"/>
<text class="tick halo" x="920" y="539.000">15</text>
<line class="rule" x1="925" y1="420.000" x2="930" y2="420.000"/>
<text class="tick halo" x="920" y="424.000">20</text>
<line class="rule" x1="925" y1="305.000" x2="930" y2="305.000"/>
<text class="tick halo" x="920" y="309.000">25</text>
</g>

<g transform="translate(0,716)">
<text class="section" x="40" y="36">Finalists</text>
<text class="remark" x="40" y="58">Compared on: high Load · low Price</text>
<text class="column" x="76" y="84" text-anchor="start">Part</text><text class="column" x="168" y="84" text-anchor="end">Load</text><text class="column" x="237" y="84" text-anchor="end">Price</text>
<rect class="stripe" x="34" y="90" width="213" height="20"/><g class="color0"><rect class="badge" x="40" y="92.000" width="26" height="16" rx="8"/>
<text class="number" x="53" y="104.000">1</text></g>
<text class="name" x="76" y="104" text-anchor="start">c</text><text class="cell" x="168" y="104" text-anchor="end">30</text><text class="cell" x="237" y="104" text-anchor="end">30</text>
<g class="color1"><rect class="badge" x="40" y="112.000" width="26" height="16" rx="8"/>
<text class="number" x="53" y="124.000">2</text></g>
<text class="name" x="76" y="124" text-anchor="start">b</text><text class="cell" x="168" y="124" text-anchor="end">20</text><text class="cell" x="237" y="124" text-anchor="end">20</text>
<rect class="stripe" x="34" y="130" width="213" height="20"/><g class="color2"><rect class="badge" x="40" y="132.000" width="26" height="16" rx="8"/>
<text class="number" x="53" y="144.000">3</text></g>
<text class="name" x="76" y="144" text-anchor="start">a</text><text class="cell" x="168" y="144" text-anchor="end">10</text><text class="cell" x="237" y="144" text-anchor="end">10</text>
</g>
<g transform="translate(0,866)">
</g>

<text class="footer" x="40" y="902">Crossings: 0 as drawn, and 0 in the catalog&#39;s order.</text>
</svg>
