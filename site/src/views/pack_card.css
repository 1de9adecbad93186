.pack-card { display: grid; gap: 5px; outline: none }
p { margin: 0 }
.invitation { display: grid; grid-template-columns: auto 1fr; align-items: center; gap: 12px; font-size: 13px; color: var(--dim) }
.invitation :global(svg) { width: 24px; height: 24px; color: var(--followed) }
header { display: flex; align-items: center; gap: 10px }
h2 { font-size: 17px; color: var(--followed) }
.place { flex: 1 }
.vitals { font-size: 13px; color: var(--dim) }
.why { min-height: 2.7em; font-size: 13px; line-height: 1.35 }
.why strong { color: var(--tone, inherit) }
.pack-card > button { justify-self: start }
