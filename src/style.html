<style>
text { font: 12px Helvetica, Arial, "Liberation Sans", sans-serif; fill: #1f2933 }
polyline { fill: none; stroke-linejoin: round }
.middle { text-anchor: middle }
.end { text-anchor: end }
.title { font-size: 26px; font-weight: bold }
.heading { font-size: 18px; font-weight: bold }
.summary { font-size: 14px }
.note { font-size: 13px; fill: #616e7c }
.tick { font-size: 11px; fill: #616e7c; stroke: #fff; stroke-width: 3px; paint-order: stroke }
.disc { fill: #fbfcfd; stroke: #9aa5b1 }
.grid { fill: none; stroke: #d9dee4 }
.area { fill: #2563a8; fill-opacity: .1 }
.curve { stroke: #1d4e89; stroke-width: 1.6px }
.wedge { fill: #2563a8; fill-opacity: .2 }
.mark { stroke: #fff }
.beam { fill: #1d4e89; font-weight: bold }
.edge { fill: #1d4e89 }
.mark.edge { fill: #fff; stroke: #1d4e89; stroke-width: 1.5px }
.lobe { fill: #b35c00 }
.gap { fill: #a3216b }
.leader { fill: none; stroke: #1d4e89; stroke-opacity: .45; stroke-width: .8px }
.leader.lobe { stroke: #b35c00 }
.leader.gap { stroke: #a3216b; stroke-dasharray: 2 3 }
</style>
