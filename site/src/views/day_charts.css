.charts { display: grid; grid-template-columns: repeat(auto-fit, minmax(260px, 1fr)); gap: 12px 18px; padding-block: 11px }
figure { display: grid; gap: 4px; margin: 0 }
svg { width: 100%; overflow: visible }
text { fill: var(--dim); font-size: 9.5px; text-anchor: middle }
.tick { text-anchor: end }
.rule { stroke: var(--edge) }
.now { stroke: var(--ink); stroke-width: 0.8; stroke-dasharray: 2 2 }
.rush-hours { fill: var(--fast); opacity: 0.09 }
.rush-name { fill: var(--fast); font-size: 9px }

polyline { fill: none; stroke-linejoin: round; stroke-linecap: round }
.planned-line { stroke: var(--ready); stroke-width: 2 }
.ordinary-line { stroke: var(--dim); stroke-width: 1.1 }
.usual { fill: #2b5675; opacity: 0.5 }
.column { fill: transparent }
svg:is(:hover, :focus-visible) .pointed .column { fill: var(--ink); opacity: 0.12 }
.served { fill: var(--ready) }
.away { fill: var(--hot) }
.ordinary-away { fill: var(--dim) }

.planned-key { --tone: var(--ready) }
.ordinary-key { --tone: var(--dim) }
.usual-key { --tone: #2b5675 }
.away-key { --tone: var(--hot) }
