.guide { width: min(860px, 94vw); max-width: none; font-size: 13.5px }
header { display: flex; align-items: center; justify-content: space-between }
h2, p { margin: 0; max-width: none }
h3 { margin: 0; font-size: 11px; letter-spacing: 0.08em; text-transform: uppercase; color: var(--dim) }
.halves { display: grid; grid-template-columns: 3fr 2fr; gap: 16px 30px }
section { display: grid; align-content: start; gap: 9px }
ul { margin: 0 0 8px; padding-left: 18px }
.halves, .halves ~ section { margin-top: 16px }

.duties { display: grid; gap: 6px; margin: 0 }
.duties > div { display: grid; grid-template-columns: 108px 1fr; align-items: start; line-height: 1.35 }
dt { display: flex; align-items: center; gap: 7px; font-size: inherit; font-weight: 600; color: var(--ink) }
dd { margin: 0; color: var(--dim) }

@media (max-width: 700px) {
  .halves { grid-template-columns: 1fr }
}
