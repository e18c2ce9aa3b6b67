<svg xmlns="http://www.w3.org/2000/svg" width="1200" height="1232" viewBox="0 0 1200 1232" class="sparse">
<title>Parts on parallel axes</title>
<style>
text { font: 12px Helvetica, Arial, sans-serif; fill: #1f2933; }
.paper { fill: #fff; }
.halo { paint-order: stroke; stroke: #fff; stroke-width: 3px; stroke-linejoin: round; }
.title { font-size: 24px; font-weight: bold; }
.heading { font-size: 14px; font-weight: bold; text-anchor: middle; }
.note { font-size: 11px; fill: #616e7c; text-anchor: middle; }
.tick { font-size: 11px; text-anchor: end; }
.footer { fill: #616e7c; }
.better { font-size: 11px; font-weight: bold; fill: #52606d; }
.rule { stroke: #323f4b; }
.need { font-weight: bold; fill: #18794e; text-anchor: middle; }
.band { fill: #30a46c; fill-opacity: 0.2; stroke: #18794e; stroke-opacity: 0.6; }
.cross { fill: none; stroke: #c2570c; stroke-width: 1.3px; }
.slot { fill: #fff; stroke: #616e7c; }
.section { font-size: 17px; font-weight: bold; }
.remark, .column, .key { fill: #52606d; }
.label, .name { font-weight: bold; }
.stripe { fill: #f3f5f8; }
.badge { fill: currentColor; }
.number { font-size: 10px; font-weight: bold; fill: #fff; text-anchor: middle; }
.leader { fill: none; stroke: currentColor; }
.failed { font-weight: bold; fill: #a8480a; }
.shortfall { fill: #a8480a; }
polyline { fill: none; stroke-linejoin: round; stroke-linecap: round; }
.unsuitable { stroke: #9aa5b1; stroke-opacity: 0.2; stroke-width: 0.8px; }
.near-miss { stroke: #e08a1e; stroke-opacity: 0.42; stroke-width: 0.9px; stroke-dasharray: 4 3; }
.beaten { stroke: #7692b0; stroke-opacity: 0.5; stroke-width: 1px; }
.finalist { stroke: currentColor; stroke-width: 2.6px; }
.sample { stroke-opacity: 0.8; }
polyline:hover { stroke-opacity: 1; stroke-width: 4px; }
.color0 { color: #1558d6; }
.color1 { color: #d1204b; }
.color2 { color: #0b8a5c; }
.color3 { color: #7b2fc4; }
.color4 { color: #0a95b5; }
.color5 { color: #d63fb0; }
.color6 { color: #5f8a00; }
.color7 { color: #16275e; }
.color8 { color: #8a4a21; }
.color9 { color: #6b6fe8; }
.crowded .finalist, .crowded .badge { color: #1558d6; }
.crowded .finalist:not(:hover) { stroke-width: 1.2px; stroke-opacity: 0.5; }
</style>
<style>
.worth-a-look { stroke: #b8430a; stroke-opacity: 0.85; stroke-width: 1.4px; stroke-dasharray: 8 4; }
.crowded polyline.worth-a-look:not(:hover) { stroke-opacity: 0.6; stroke-width: 1px; }
</style>
<rect class="paper" width="1200" height="1232"/>
<text class="title" x="40" y="50">Parts on parallel axes</text>
<line class="finalist color0 sample" x1="40" y1="84" x2="65" y2="84"/><text class="key" x="72" y="88">1 finalist</text>
<line class="beaten sample" x1="159" y1="84" x2="184" y2="84"/><text class="key" x="191" y="88">1 suitable but beaten</text>
<line class="near-miss sample" x1="349" y1="84" x2="374" y2="84"/><text class="key" x="381" y="88">2 near misses</text>
<line class="near-miss worth-a-look sample" x1="490" y1="84" x2="515" y2="84"/><text class="key" x="522" y="88">1 worth a look</text>
<line class="unsuitable sample" x1="635" y1="84" x2="660" y2="84"/><text class="key" x="667" y="88">1 unsuitable</text>
<rect class="band" x="768" y="77" width="14" height="14" rx="3"/><text class="key" x="789" y="88">values that pass</text>

<path class="cross" d="M911,81.000 l6,6 m0,-6 l-6,6"/>
<text class="key" x="924" y="88">where a near miss fails</text>

<polyline class="unsuitable" points="124,273.636 130,273.636 530,190.000 930,190.000 936,190.000"><title>6206</title></polyline>
<polyline class="near-miss" points="124,650.000 130,650.000 530,650.000 930,696.000 936,696.000"><title>6005 fails Price ≤ 80, with no value</title></polyline>
<polyline class="beaten" points="124,524.545 130,524.545 530,650.000 930,197.797 936,197.797"><title>6205-2Z</title></polyline>
<polyline class="near-miss worth-a-look" points="124,190.000 130,190.000 530,650.000 930,650.000 936,650.000"><title>ПОДШИПНИК ШАРИКОВЫЙ 6305 fails Price ≤ 80, with 125</title></polyline>
<polyline class="finalist color0" points="124,524.545 130,524.545 530,650.000 930,193.898 936,193.898"><title>6205</title></polyline>
<path class="leader color0" d="M936,193.898 C972,193.898 962,193.898 998,193.898"/>
<g class="color0"><rect class="badge" x="998" y="185.898" width="26" height="16" rx="8"/>
<text class="number" x="1011" y="197.898">1</text></g>
<text class="label" x="1030" y="197.898">6205</text>

<g class="axis"><title>Load (kN)</title>
<text class="heading" x="130" y="140">Load</text>
<text class="note" x="130" y="156">kN</text>
<text class="need" x="130" y="173"></text>
<line class="rule" x1="130" y1="190" x2="130" y2="650"/>
<text class="better halo" x="142" y="194">▲ better</text>
<line class="rule" x1="125" y1="650.000" x2="130" y2="650.000"/>
<text class="tick halo" x="120" y="654.000">11</text>
<line class="rule" x1="125" y1="190.000" x2="130" y2="190.000"/>
<text class="tick halo" x="120" y="194.000">22</text>
<line class="rule" x1="125" y1="608.182" x2="130" y2="608.182"/>
<text class="tick halo" x="120" y="612.182">12</text>
<line class="rule" x1="125" y1="524.545" x2="130" y2="524.545"/>
<text class="tick halo" x="120" y="528.545">14</text>
<line class="rule" x1="125" y1="440.909" x2="130" y2="440.909"/>
<text class="tick halo" x="120" y="444.909">16</text>
<line class="rule" x1="125" y1="357.273" x2="130" y2="357.273"/>
<text class="tick halo" x="120" y="361.273">18</text>
<line class="rule" x1="125" y1="273.636" x2="130" y2="273.636"/>
<text class="tick halo" x="120" y="277.636">20</text>
</g>
<g class="axis"><title>Bore (mm)</title>
<text class="heading" x="530" y="140">Bore</text>
<text class="note" x="530" y="156">mm</text>
<text class="need" x="530" y="173">25</text>
<rect class="band" x="523" y="642.000" width="14" height="16.000" rx="3"/>
<line class="rule" x1="530" y1="190" x2="530" y2="650"/>
<line class="rule" x1="525" y1="650.000" x2="530" y2="650.000"/>
<text class="tick halo" x="520" y="654.000">25</text>
<line class="rule" x1="525" y1="190.000" x2="530" y2="190.000"/>
<text class="tick halo" x="520" y="194.000">30</text>
<line class="rule" x1="525" y1="558.000" x2="530" y2="558.000"/>
<text class="tick halo" x="520" y="562.000">26</text>
<line class="rule" x1="525" y1="466.000" x2="530" y2="466.000"/>
<text class="tick halo" x="520" y="470.000">27</text>
<line class="rule" x1="525" y1="374.000" x2="530" y2="374.000"/>
<text class="tick halo" x="520" y="378.000">28</text>
<line class="rule" x1="525" y1="282.000" x2="530" y2="282.000"/>
<text class="tick halo" x="520" y="286.000">29</text>
</g>
<g class="axis"><title>Price</title>
<text class="heading" x="930" y="140">Price</text>
<text class="note" x="930" y="156">flipped</text>
<text class="need" x="930" y="173">≤ 80</text>
<rect class="band" x="923" y="182.000" width="14" height="23.797" rx="3"/>
<line class="rule" x1="930" y1="190" x2="930" y2="650"/>
<text class="better halo" x="942" y="194">▲ better</text>
<circle class="slot" cx="930" cy="696.000" r="4"/>
<text class="note halo" x="930" y="714.000">no value</text>
<path class="cross" d="M927,647.000 l6,6 m0,-6 l-6,6"/>
<path class="cross" d="M927,693.000 l6,6 m0,-6 l-6,6"/>
<line class="rule" x1="925" y1="190.000" x2="930" y2="190.000"/>
<text class="tick halo" x="920" y="194.000">7</text>
<line class="rule" x1="925" y1="650.000" x2="930" y2="650.000"/>
<text class="tick halo" x="920" y="654.000">125</text>
<line class="rule" x1="925" y1="240.678" x2="930" y2="240.678"/>
<text class="tick halo" x="920" y="244.678">20</text>
<line class="rule" x1="925" y1="318.644" x2="930" y2="318.644"/>
<text class="tick halo" x="920" y="322.644">40</text>
<line class="rule" x1="925" y1="396.610" x2="930" y2="396.610"/>
<text class="tick halo" x="920" y="400.610">60</text>
<line class="rule" x1="925" y1="474.576" x2="930" y2="474.576"/>
<text class="tick halo" x="920" y="478.576">80</text>
<line class="rule" x1="925" y1="552.542" x2="930" y2="552.542"/>
<text class="tick halo" x="920" y="556.542">100</text>
<line class="rule" x1="925" y1="630.508" x2="930" y2="630.508"/>
<text class="tick halo" x="920" y="634.508">120</text>
</g>

<g transform="translate(0,716)">
<text class="section" x="40" y="36">Finalists</text>
<text class="remark" x="40" y="58">Required: Bore 25 mm (firm) · Price ≤ 80</text>
<text class="remark" x="40" y="78">Compared on: high Load · low Price</text>
<text class="column" x="76" y="104" text-anchor="start">Part</text><text class="column" x="208" y="104" text-anchor="end">Bore (mm)</text><text class="column" x="304" y="104" text-anchor="end">Load (kN)</text><text class="column" x="373" y="104" text-anchor="end">Price</text>
<rect class="stripe" x="34" y="110" width="349" height="20"/><g class="color0"><rect class="badge" x="40" y="112.000" width="26" height="16" rx="8"/>
<text class="number" x="53" y="124.000">1</text></g>
<text class="name" x="76" y="124" text-anchor="start">6205</text><text class="cell" x="208" y="124" text-anchor="end">25</text><text class="cell" x="304" y="124" text-anchor="end">14</text><text class="cell" x="373" y="124" text-anchor="end">8</text>
</g>
<g transform="translate(0,846)">
<text class="section" x="40" y="36">Worth a look</text>
<text class="remark" x="40" y="58">Each would be a finalist, were the requirement that it fails eased just enough to let it in. The numbers are the finalists that it beats outright.</text>
<text class="column" x="76" y="84" text-anchor="start">Part</text><text class="column" x="404" y="84" text-anchor="end">Bore (mm)</text><text class="column" x="500" y="84" text-anchor="end">Load (kN)</text><text class="column" x="569" y="84" text-anchor="end">Price</text><text class="column" x="601" y="84" text-anchor="start">Fails</text><text class="column" x="699" y="84" text-anchor="start">Beats</text>
<rect class="stripe" x="34" y="90" width="712" height="20"/><text class="part" x="76" y="104" text-anchor="start">ПОДШИПНИК ШАРИКОВЫЙ 6305</text><text class="cell" x="404" y="104" text-anchor="end">25</text><text class="cell" x="500" y="104" text-anchor="end">22</text><text class="cell" x="569" y="104" text-anchor="end">125</text><text class="cell" x="601" y="104" text-anchor="start">Price ≤ 80</text><text class="cell" x="699" y="104" text-anchor="start">none</text>
</g>
<g transform="translate(0,956)">
<text class="section" x="40" y="36">Beaten</text>
<text class="remark" x="40" y="58">Each meets every requirement, but the finalist with this number beats it outright.</text>
<text class="column" x="76" y="84" text-anchor="start">Part</text><text class="column" x="218" y="84" text-anchor="end">Beaten by</text>
<rect class="stripe" x="34" y="90" width="194" height="20"/><text class="part" x="76" y="104" text-anchor="start">6205-2Z</text><text class="cell" x="218" y="104" text-anchor="end">1</text>
</g>
<g transform="translate(0,1066)">
<text class="section" x="40" y="36">Near misses</text>
<text class="remark" x="40" y="58">Each fails just one requirement. The closest come first.</text>
<path class="cross" d="M41,77.000 l6,6 m0,-6 l-6,6"/>
<text class="failed" x="54" y="84">Fails Price ≤ 80</text>
<text class="miss" x="54" y="104">ПОДШИПНИК ШАРИКОВЫЙ 6305</text><text class="shortfall" x="284" y="104">125</text>
<text class="miss" x="357" y="104">6005</text><text class="shortfall" x="587" y="104">no value</text>
</g>

<text class="footer" x="40" y="1212">Crossings: 1 as drawn, and 3 in the catalog&#39;s order.</text>
</svg>
