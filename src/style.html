<style>
text { font: 13px "Helvetica Neue", Helvetica, Arial, "Liberation Sans", sans-serif; fill: #1f2933 }
.paper { fill: #fffefb }
.title { font-size: 24px; font-weight: bold }
.summary { font-size: 14px; fill: #52606d }
.name, .total, .totals text { font-weight: bold }
text.note, .totals .note { font-size: 11px; font-weight: normal; fill: #66727f }
.heading { font-size: 11px; font-weight: bold; fill: #52606d }
.end { text-anchor: end }
.nothing { fill: #9aa5b1 }
.wait-cost { fill: #a85400; font-weight: bold }
.released-days { fill: #52606d }
.rule { stroke: #e4e2db }
.totals .rule { stroke: #1f2933 }
.work text, .travel text, .wait text, .released text { font-size: 9px; text-anchor: middle }
.work rect { fill: #1d4466 }
.work text { fill: #fff }
.travel rect { fill: #a9d3ec }
.wait rect { fill: #f7ab3d }
.rest rect { fill: #f5d9a8 }
.released rect { fill: #eef7f0; stroke: #4f9a6a; stroke-dasharray: 3 2 }
.released text { fill: #2c6b43 }
.day-on { fill: none; stroke: #efede6 }
.day-off { fill: #f3f1ea; stroke: #efede6 }
.month { font-size: 12px; font-weight: bold }
.date, .number, .small { text-anchor: middle }
.number { font-size: 11px; font-weight: bold; fill: #1d4466 }
.small { font-size: 9px; fill: #66727f }
.padlock { fill: #1f2933 }
.absent { fill: url(#hatch) }
.clash { fill: #ffc9c4; stroke: #c81e1e; stroke-width: 2 }
.warning { fill: #b01818 }
.subheading { font-size: 18px; font-weight: bold; fill: #5b34a8 }
.swapped { fill: #ece3fc; stroke: #b49be6 }
.arrow { fill: none; stroke: #5b34a8; stroke-width: 2 }
.arrowhead { fill: #5b34a8 }
.cheaper { font-size: 11px; font-weight: bold; fill: #1f7a45 }
.dearer { font-size: 11px; font-weight: bold; fill: #b01818 }
</style>
<defs>
<pattern id="hatch" width="6" height="6" patternUnits="userSpaceOnUse" patternTransform="rotate(45)">
<rect width="1.5" height="6" fill="#dba5a0"/>
</pattern>
</defs>
