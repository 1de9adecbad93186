/* The zoomable frame shrinks to its content, so the map asks for more room than it can get. */
.map { display: grid; width: 100vw; max-width: 100%; user-select: none }
.map svg { grid-area: 1 / 1; position: relative; width: 100% }
.traffic { will-change: transform; pointer-events: none }
.legend { padding: 9px 14px }

.look-riding { --tone: #cfe9ff }
.look-low { --tone: var(--fast) }
.look-flat { --tone: var(--hot) }
.look-recalled { --tone: var(--recalled) }
.look-parked { --tone: #486075 }
.van-swatch { --tone: #fff; width: 14px }

.rider circle { fill: var(--tone) }
.rider line { stroke: var(--tone); stroke-width: 5; stroke-linecap: round; opacity: 0.25 }
.rider.look-low circle, .rider.look-flat circle, .rider.look-recalled circle { r: 5px }

.van path { fill: #fff; stroke: var(--night); stroke-width: 2; stroke-linejoin: round }
.van circle { fill: var(--night); stroke: #fff; stroke-width: 1.5 }
.van text { fill: var(--night); font-size: 13px; font-weight: 700; text-anchor: middle }

.marker { cursor: pointer; outline: none }
.marker text { text-anchor: middle; font-weight: 700 }
.halo { fill: transparent; stroke: transparent; stroke-width: 2 }
.marker:hover .halo { stroke: var(--dim) }
.marker[aria-pressed="true"] .halo { fill: #ffffff1a; stroke: #fff }
.marker:focus-visible .halo { stroke: var(--ready); stroke-width: 4 }
.hub { fill: var(--night) }
.dark-site .hub { stroke: var(--hot); stroke-width: 2.5; stroke-dasharray: 5 4 }
.segment { fill: none; stroke: var(--tone); stroke-width: 8; transition: stroke 0.3s }
.count { fill: var(--ink); font-size: 21px }
.sold-out .count { fill: var(--hot) }

/* The labels only just fit, so they're set in a font whose widths are known. */
.labels { --from-center: 41px; font-family: Arial, sans-serif }
.labels.right { translate: var(--from-center) }
.labels.right > text { text-anchor: start }
.labels.left { translate: calc(-1 * var(--from-center)) }
.labels.left > text { text-anchor: end }
.site-name, .no-power { fill: var(--ink); font-size: 16px; stroke: var(--night); stroke-width: 7; stroke-linejoin: round; paint-order: stroke }
.no-power { fill: var(--hot); font-size: 14px }
.queue rect { fill: var(--fast) }
.queue text { fill: var(--night); font-size: 14px }

.beacon circle { fill: none; stroke: var(--followed); stroke-width: 3 }
.beacon text { fill: var(--followed); font-size: 16px; font-weight: 700; text-anchor: middle; stroke: var(--night); stroke-width: 5; paint-order: stroke }

/* On a phone the map is drawn small, so the cabinets are drawn larger. */
@media (max-width: 640px) {
  .marker > *, .at-cabinet > * { scale: 1.45 }
  .marker > .labels { --from-center: 54px; scale: 1.6 }
}
