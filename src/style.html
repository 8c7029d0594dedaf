<style>
text { font: 12px Helvetica, Arial, "Liberation Sans", sans-serif; fill: #1f2933 }
polyline { fill: none; stroke-linejoin: round }
.middle { text-anchor: middle }
.end { text-anchor: end }
.title { font-size: 26px; font-weight: bold }
.heading { font-size: 18px; font-weight: bold }
.summary { font-size: 14px }
.note { font-size: 13px; fill: #616e7c }
.warning { font-size: 14px; font-weight: bold; fill: #b42318 }
.tick { font-size: 11px; fill: #616e7c; stroke: #fff; stroke-width: 3px; paint-order: stroke }
.disc { fill: #fbfcfd; stroke: #9aa5b1 }
.grid { fill: none; stroke: #d9dee4 }
.area { fill: #2563a8; fill-opacity: .1 }
.curve { stroke: #1d4e89; stroke-width: 1.6px }
.dashed { stroke-dasharray: 5 4 }
.hole { fill: #52606d; fill-opacity: .12; stroke: #9aa5b1 }
.wedge { fill: #2563a8; fill-opacity: .2 }
.mark { stroke: #fff }
.beam { fill: #1d4e89; font-weight: bold }
.edge { fill: #1d4e89 }
.mark.edge { fill: #fff; stroke: #1d4e89; stroke-width: 1.5px }
.lobe { fill: #b35c00 }
.gap { fill: #a3216b }
.leader { fill: none; stroke: #1d4e89; stroke-opacity: .45; stroke-width: .8px }
.leader.lobe { stroke: #b35c00 }
.leader.gap { stroke: #a3216b; stroke-dasharray: 2 3 }
.ground { stroke: #52606d; stroke-width: 1.2px }
.mast { fill: #52606d; fill-opacity: .7 }
.profile { stroke: #1d4e89; stroke-opacity: .7 }
.band { fill: #2f9e6b; fill-opacity: .12; stroke: #2f9e6b; stroke-opacity: .6; stroke-dasharray: 5 3 }
.wanted { font-size: 13px; font-weight: bold; fill: #1c7049 }
.best { fill: #fff8dc; stroke: #dba400; stroke-width: 3px }
.verdict { font-size: 15px; font-weight: bold; fill: #7a5b00 }
</style>
