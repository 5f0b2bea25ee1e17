<style>
text { font: 13px Helvetica, Arial, sans-serif; fill: #1d2530; }
.title { font-size: 23px; font-weight: bold; }
.note { fill: #566170; }
.tick { font-size: 11px; fill: #566170; }
.label { font: 11px Menlo, Consolas, 'DejaVu Sans Mono', monospace; pointer-events: none; }
.strong { font-weight: bold; fill: #1d2530; }
.middle { text-anchor: middle; }
.end { text-anchor: end; }
.grid { stroke: #e3e7ec; }
.budget { stroke: #1d2530; stroke-width: 1.2; stroke-dasharray: 5 4; pointer-events: none; }
</style>
