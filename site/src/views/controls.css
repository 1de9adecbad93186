section { display: grid; gap: 8px }
section > h3 { padding-top: 8px }
.heading { display: flex; align-items: baseline; justify-content: space-between }
.grid-state { font-size: 12px; color: var(--ready) }
.grid-state.cut { color: var(--hot); font-weight: 700 }
.pair { display: grid; grid-template-columns: 1fr 1fr; gap: 6px }
.setting { display: grid }
.setting small { font-size: 11.5px; line-height: 1.3; color: var(--dim) }
.segmented { display: flex; width: auto }
.segmented button { flex: 1; padding-inline: 6px }
.prompt { margin: 0 0 4px; padding-bottom: 12px; border-bottom: 1px solid var(--edge); font-size: 13px; line-height: 1.4 }
