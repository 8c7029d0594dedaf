<style>
.profile { stroke-opacity: 1; stroke-width: 1.3px }
.faint { stroke-opacity: .6 }
.need { stroke: #1f2933; stroke-width: 1.2px }
.need-label { font-size: 11px; font-weight: bold }
.weak { fill: #e11900; shape-rendering: crispEdges }
</style>
