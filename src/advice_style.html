<style>
.worth-a-look { stroke: #b8430a; stroke-opacity: 0.85; stroke-width: 1.4px; stroke-dasharray: 8 4; }
.crowded polyline.worth-a-look:not(:hover) { stroke-opacity: 0.6; stroke-width: 1px; }
</style>
