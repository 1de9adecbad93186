.wear { display: grid; gap: 12px; padding: 12px 14px }
p, figure { margin: 0 }
p { font-size: 13px; color: var(--dim) }
figcaption { display: flex; flex-wrap: wrap; align-items: baseline; justify-content: space-between; margin-bottom: 4px }
.worn-count { font-size: 13px; color: var(--ink) }
svg { width: 100% }
text { fill: var(--dim); font-size: 10px; text-anchor: middle }
.total { fill: var(--ink) }
.worn-zone { fill: var(--resting); opacity: 0.12 }
.worn-name { fill: var(--resting); font-weight: 700 }

.on-scooters { --tone: var(--ready) }
.in-slots { --tone: #44627b }
.in-vans { --tone: #b9cbd9 }
.band rect { fill: var(--tone) }
