<style>
text { font: 11px "DejaVu Sans", Verdana, sans-serif; fill: #222 }
.title { font-size: 19px; font-weight: bold }
.strong { font-weight: bold }
.small { font-size: 9px }
.faint { fill: #666 }
.note { fill: #9a4a00 }
.middle { text-anchor: middle }
.end { text-anchor: end }
.frame { fill: none; stroke: #333 }
.minor { stroke: #e4e4e4; stroke-width: 0.6 }
.major { stroke: #b4b4b4; stroke-width: 0.8 }
.cutoff { stroke-width: 3; opacity: 0.18 }
.flag { fill: #1f9d55 }
.band { fill: #1f9d55; fill-opacity: 0.09 }
.leader { fill: none; stroke: #14693a; stroke-width: 0.8 }
.thickness { font-weight: bold; fill: #14693a }
.shade { fill-opacity: 0.6 }
.shade-wrapped { fill-opacity: 0.25 }
.on-scale, .wrapped, .wrapped-again { fill: none; stroke-width: 1.2; stroke-linejoin: round }
.on-scale { stroke-linecap: round }
.wrapped, .wrapped-again { stroke-opacity: 0.55 }
.wrapped { stroke-dasharray: 4 2 }
.wrapped-again { stroke-dasharray: 0.1 2.4; stroke-linecap: round; stroke-width: 1.4 }
</style>
