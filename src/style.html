<style>
text { font: 13px Helvetica, Arial, sans-serif; fill: #1d2530; }
.title { font-size: 23px; font-weight: bold; }
.heading { font: bold 16px Menlo, Consolas, 'DejaVu Sans Mono', monospace; }
.note { fill: #566170; }
.tick { font-size: 11px; fill: #566170; }
.label { font: 11px Menlo, Consolas, 'DejaVu Sans Mono', monospace; pointer-events: none; }
.strong { font-weight: bold; fill: #1d2530; }
.reversed { font-weight: bold; fill: #fff; }
.outlined { stroke: #fff; stroke-width: 2.5; stroke-linejoin: round; paint-order: stroke; }
.middle { text-anchor: middle; }
.end { text-anchor: end; }
.fast { pointer-events: none; }
.grid { stroke: #e3e7ec; }
.budget { stroke: #1d2530; stroke-width: 1.2; stroke-dasharray: 5 4; pointer-events: none; }
.ruler { stroke: #8b96a5; }
.call { stroke: #fff; stroke-width: 0.6; }
.call:hover, .merged:hover { stroke: #1d2530; }
.callee { fill-opacity: 0.35; }
.share { pointer-events: none; }
.idle { stroke: #b6bfcb; stroke-dasharray: 2 2; }
.hatching { fill: url(#stripes); pointer-events: none; }
.spread { stroke: #566170; stroke-width: 1.5; }
</style>
<defs>
<pattern id="stripes" width="4" height="4" patternUnits="userSpaceOnUse" patternTransform="rotate(45)">
<rect width="1.3" height="4" fill="#1d2530" fill-opacity="0.22"/>
</pattern>
</defs>
