<svg xmlns="http://www.w3.org/2000/svg" width="1711" height="882" viewBox="0 0 1711 882" class="sparse">
<title>Parts on parallel axes</title>
<style>
text { font: 12px Helvetica, Arial, sans-serif; fill: #1f2933; }
.paper { fill: #fff; }
.halo { paint-order: stroke; stroke: #fff; stroke-width: 3px; stroke-linejoin: round; }
.title { font-size: 24px; font-weight: bold; }
.heading { font-size: 14px; font-weight: bold; text-anchor: middle; }
.note { font-size: 11px; fill: #616e7c; text-anchor: middle; }
.tick { font-size: 11px; text-anchor: end; }
.footer { fill: #616e7c; }
.better { font-size: 11px; font-weight: bold; fill: #52606d; }
.rule { stroke: #323f4b; }
.need { font-weight: bold; fill: #18794e; text-anchor: middle; }
.band { fill: #30a46c; fill-opacity: 0.2; stroke: #18794e; stroke-opacity: 0.6; }
.cross { fill: none; stroke: #c2570c; stroke-width: 1.3px; }
.slot { fill: #fff; stroke: #616e7c; }
.section { font-size: 17px; font-weight: bold; }
.remark, .column, .key { fill: #52606d; }
.label, .name { font-weight: bold; }
.stripe { fill: #f3f5f8; }
.badge { fill: currentColor; }
.number { font-size: 10px; font-weight: bold; fill: #fff; text-anchor: middle; }
.leader { fill: none; stroke: currentColor; }
.failed { font-weight: bold; fill: #a8480a; }
.shortfall { fill: #a8480a; }
polyline { fill: none; stroke-linejoin: round; stroke-linecap: round; }
.unsuitable { stroke: #9aa5b1; stroke-opacity: 0.2; stroke-width: 0.8px; }
.near-miss { stroke: #e08a1e; stroke-opacity: 0.42; stroke-width: 0.9px; stroke-dasharray: 4 3; }
.beaten { stroke: #7692b0; stroke-opacity: 0.5; stroke-width: 1px; }
.finalist { stroke: currentColor; stroke-width: 2.6px; }
.sample { stroke-opacity: 0.8; }
polyline:hover { stroke-opacity: 1; stroke-width: 4px; }
.color0 { color: #1558d6; }
.color1 { color: #d1204b; }
.color2 { color: #0b8a5c; }
.color3 { color: #7b2fc4; }
.color4 { color: #0a95b5; }
.color5 { color: #d63fb0; }
.color6 { color: #5f8a00; }
.color7 { color: #16275e; }
.color8 { color: #8a4a21; }
.color9 { color: #6b6fe8; }
.crowded .finalist, .crowded .badge { color: #1558d6; }
.crowded .finalist:not(:hover) { stroke-width: 1.2px; stroke-opacity: 0.5; }
</style>
<rect class="paper" width="1711" height="882"/>
<text class="title" x="40" y="50">Parts on parallel axes</text>
<line class="finalist color0 sample" x1="40" y1="84" x2="65" y2="84"/><text class="key" x="72" y="88">1 finalist</text>
<line class="beaten sample" x1="159" y1="84" x2="184" y2="84"/><text class="key" x="191" y="88">1 suitable but beaten</text>
<line class="near-miss sample" x1="349" y1="84" x2="374" y2="84"/><text class="key" x="381" y="88">0 near misses</text>
<line class="unsuitable sample" x1="490" y1="84" x2="515" y2="84"/><text class="key" x="522" y="88">0 failing two or more</text>

<polyline class="beaten" points="145,190.000 151,190.000 409,190.000 667,190.000 925,190.000 1183,190.000 1441,305.000 1447,305.000"><title>b</title></polyline>
<polyline class="finalist color0" points="145,650.000 151,650.000 409,650.000 667,650.000 925,650.000 1183,650.000 1441,535.000 1447,535.000"><title>a</title></polyline>
<path class="leader color0" d="M1447,535.000 C1483,535.000 1473,535.000 1509,535.000"/>
<g class="color0"><rect class="badge" x="1509" y="527.000" width="26" height="16" rx="8"/>
<text class="number" x="1522" y="539.000">1</text></g>
<text class="label" x="1541" y="539.000">a</text>

<g class="axis"><title>Tolerance (in)</title>
<text class="heading" x="151" y="140">Tolerance</text>
<text class="note" x="151" y="156">in</text>
<text class="need" x="151" y="173"></text>
<line class="rule" x1="151" y1="190" x2="151" y2="650"/>
<line class="rule" x1="146" y1="650.000" x2="151" y2="650.000"/>
<text class="tick halo" x="141" y="654.000">-0.0003937007874015748</text>
<line class="rule" x1="146" y1="190.000" x2="151" y2="190.000"/>
<text class="tick halo" x="141" y="194.000">-0.0001968503937007874</text>
<line class="rule" x1="146" y1="547.880" x2="151" y2="547.880"/>
<text class="tick halo" x="141" y="551.880">-0.00035</text>
<line class="rule" x1="146" y1="431.040" x2="151" y2="431.040"/>
<text class="tick halo" x="141" y="435.040">-0.0003</text>
<line class="rule" x1="146" y1="314.200" x2="151" y2="314.200"/>
<text class="tick halo" x="141" y="318.200">-0.00025</text>
</g>
<g class="axis"><title>Price</title>
<text class="heading" x="409" y="140">Price</text>
<text class="note" x="409" y="156"></text>
<text class="need" x="409" y="173"></text>
<line class="rule" x1="409" y1="190" x2="409" y2="650"/>
<text class="better halo" x="421" y="654">▼ better</text>
<line class="rule" x1="404" y1="650.000" x2="409" y2="650.000"/>
<text class="tick halo" x="399" y="654.000">5</text>
<line class="rule" x1="404" y1="190.000" x2="409" y2="190.000"/>
<text class="tick halo" x="399" y="194.000">9</text>
<line class="rule" x1="404" y1="535.000" x2="409" y2="535.000"/>
<text class="tick halo" x="399" y="539.000">6</text>
<line class="rule" x1="404" y1="420.000" x2="409" y2="420.000"/>
<text class="tick halo" x="399" y="424.000">7</text>
<line class="rule" x1="404" y1="305.000" x2="409" y2="305.000"/>
<text class="tick halo" x="399" y="309.000">8</text>
</g>
<g class="axis"><title>Clearance (in)</title>
<text class="heading" x="667" y="140">Clearance</text>
<text class="note" x="667" y="156">in</text>
<text class="need" x="667" y="173"></text>
<line class="rule" x1="667" y1="190" x2="667" y2="650"/>
<line class="rule" x1="662" y1="650.000" x2="667" y2="650.000"/>
<text class="tick halo" x="657" y="654.000">0.0001968503937007874</text>
<line class="rule" x1="662" y1="190.000" x2="667" y2="190.000"/>
<text class="tick halo" x="657" y="194.000">0.0015748031496062992</text>
<line class="rule" x1="662" y1="582.183" x2="667" y2="582.183"/>
<text class="tick halo" x="657" y="586.183">0.0004</text>
<line class="rule" x1="662" y1="515.417" x2="667" y2="515.417"/>
<text class="tick halo" x="657" y="519.417">0.0006</text>
<line class="rule" x1="662" y1="448.651" x2="667" y2="448.651"/>
<text class="tick halo" x="657" y="452.651">0.0008</text>
<line class="rule" x1="662" y1="381.886" x2="667" y2="381.886"/>
<text class="tick halo" x="657" y="385.886">0.001</text>
<line class="rule" x1="662" y1="315.120" x2="667" y2="315.120"/>
<text class="tick halo" x="657" y="319.120">0.0012</text>
<line class="rule" x1="662" y1="248.354" x2="667" y2="248.354"/>
<text class="tick halo" x="657" y="252.354">0.0014</text>
</g>
<g class="axis"><title>Load</title>
<text class="heading" x="925" y="140">Load</text>
<text class="note" x="925" y="156"></text>
<text class="need" x="925" y="173"></text>
<line class="rule" x1="925" y1="190" x2="925" y2="650"/>
<line class="rule" x1="920" y1="650.000" x2="925" y2="650.000"/>
<text class="tick halo" x="915" y="654.000">1</text>
<line class="rule" x1="920" y1="190.000" x2="925" y2="190.000"/>
<text class="tick halo" x="915" y="194.000">2</text>
<line class="rule" x1="920" y1="558.000" x2="925" y2="558.000"/>
<text class="tick halo" x="915" y="562.000">1.2</text>
<line class="rule" x1="920" y1="466.000" x2="925" y2="466.000"/>
<text class="tick halo" x="915" y="470.000">1.4</text>
<line class="rule" x1="920" y1="374.000" x2="925" y2="374.000"/>
<text class="tick halo" x="915" y="378.000">1.6</text>
<line class="rule" x1="920" y1="282.000" x2="925" y2="282.000"/>
<text class="tick halo" x="915" y="286.000">1.8</text>
</g>
<g class="axis"><title>Speed</title>
<text class="heading" x="1183" y="140">Speed</text>
<text class="note" x="1183" y="156"></text>
<text class="need" x="1183" y="173"></text>
<line class="rule" x1="1183" y1="190" x2="1183" y2="650"/>
<line class="rule" x1="1178" y1="650.000" x2="1183" y2="650.000"/>
<text class="tick halo" x="1173" y="654.000">1</text>
<line class="rule" x1="1178" y1="190.000" x2="1183" y2="190.000"/>
<text class="tick halo" x="1173" y="194.000">2</text>
<line class="rule" x1="1178" y1="558.000" x2="1183" y2="558.000"/>
<text class="tick halo" x="1173" y="562.000">1.2</text>
<line class="rule" x1="1178" y1="466.000" x2="1183" y2="466.000"/>
<text class="tick halo" x="1173" y="470.000">1.4</text>
<line class="rule" x1="1178" y1="374.000" x2="1183" y2="374.000"/>
<text class="tick halo" x="1173" y="378.000">1.6</text>
<line class="rule" x1="1178" y1="282.000" x2="1183" y2="282.000"/>
<text class="tick halo" x="1173" y="286.000">1.8</text>
</g>
<g class="axis"><title>Finish</title>
<text class="heading" x="1441" y="140">Finish</text>
<text class="note" x="1441" y="156"></text>
<text class="need" x="1441" y="173"></text>
<line class="rule" x1="1441" y1="190" x2="1441" y2="650"/>
<line class="rule" x1="1436" y1="535.000" x2="1441" y2="535.000"/>
<text class="tick halo" x="1431" y="539.000">stainless steel grade 304 bright polished finish</text>
<line class="rule" x1="1436" y1="305.000" x2="1441" y2="305.000"/>
<text class="tick halo" x="1431" y="309.000">stainless steel grade 316 bright polished finish</text>
</g>

<g transform="translate(0,716)">
<text class="section" x="40" y="36">Finalists</text>
<text class="remark" x="40" y="58">Compared on: low Price</text>
<text class="column" x="76" y="84" text-anchor="start">Part</text><text class="column" x="286" y="84" text-anchor="end">Tolerance (in)</text><text class="column" x="355" y="84" text-anchor="end">Price</text><text class="column" x="531" y="84" text-anchor="end">Clearance (in)</text><text class="column" x="593" y="84" text-anchor="end">Load</text><text class="column" x="662" y="84" text-anchor="end">Speed</text><text class="column" x="694" y="84" text-anchor="start">Finish</text>
<rect class="stripe" x="34" y="90" width="988" height="20"/><g class="color0"><rect class="badge" x="40" y="92.000" width="26" height="16" rx="8"/>
<text class="number" x="53" y="104.000">1</text></g>
<text class="name" x="76" y="104" text-anchor="start">a</text><text class="cell" x="286" y="104" text-anchor="end">-0.0003937007874015748</text><text class="cell" x="355" y="104" text-anchor="end">5</text><text class="cell" x="531" y="104" text-anchor="end">0.0001968503937007874</text><text class="cell" x="593" y="104" text-anchor="end">1</text><text class="cell" x="662" y="104" text-anchor="end">1</text><text class="cell" x="694" y="104" text-anchor="start">stainless steel grade 304 bright polished finish</text>
</g>
<g transform="translate(0,826)">
</g>

<text class="footer" x="40" y="862">Crossings: 0 as drawn, and 0 in the catalog&#39;s order.</text>
</svg>
