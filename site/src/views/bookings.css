section { display: grid; gap: 8px }

form { display: grid; grid-template-columns: 3fr 2fr 2fr auto; align-items: end; gap: 8px; max-width: none; margin: 0 }
label { gap: 3px; min-width: 0; font-size: 12px; font-weight: 400; color: var(--dim) }
form button { align-self: end }
select { width: 100%; color: var(--ink) }
.hint, .refusal { margin: 0; font-size: 12px }
.hint { color: var(--dim) }
.refusal { font-weight: 600; color: var(--hot) }

ol { display: grid; gap: 6px; margin: 0; padding: 0; list-style: none }
.booking { display: grid; grid-template-columns: minmax(0, 1fr) 72px; align-items: center; gap: 10px; margin: 0; padding-top: 6px; border-top: 1px solid var(--edge); font-size: 12.5px }
.booking > div { display: flex; flex-wrap: wrap; gap: 0 12px }
.phase { display: flex; align-items: center; gap: 5px; font-weight: 600; color: var(--tone) }
.counts { color: var(--dim) }

.phase-booked { --tone: var(--cooling) }
.phase-preparing { --tone: var(--fast) }
.phase-under_way { --tone: var(--hot) }
.phase-over { --tone: var(--dim) }

@media (max-width: 640px) {
  form { grid-template-columns: 1fr 1fr }
  .where, form button { grid-column: 1 / -1; width: 100% }
}
