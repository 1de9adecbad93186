.cabinet { display: grid; gap: 10px }
header { display: flex; align-items: center; gap: 2px }
h2 { flex: 1; font-size: 19px }

.demand { display: flex; justify-content: space-between; gap: 8px; margin: 0 }
.demand dd { margin: 0; font-size: 22px; font-weight: 700; line-height: 1.1 }
.demand dt { font-size: 12px; font-weight: 400; color: var(--dim) }

/* There are three slots to a row, or two where three would be too narrow for their figures. */
.slots { display: grid; grid-template-columns: repeat(auto-fill, minmax(max(108px, 30%), 1fr)); gap: 6px }

.power { display: grid; gap: 6px }
.power-heading { display: flex; align-items: center; gap: 9px }
.draw { flex: 1; font-size: 12.5px }
.draw.cut { color: var(--hot); font-weight: 700; line-height: 1.1; text-wrap: balance }
.power-bar { display: flex; height: 14px; overflow: hidden; border-radius: 4px; background: var(--well) }
.share { box-sizing: border-box; flex: none; border-right: 2px solid var(--well); background: var(--tone) }
.withheld { margin-left: auto; background: repeating-linear-gradient(135deg, #5b2724 0 4px, var(--well) 4px 8px) }
.limit { display: flex; align-items: center; gap: 9px; font-size: 12.5px; font-weight: 400; white-space: nowrap }

.history { display: grid; gap: 4px; margin: -4px 0 0; padding: 0; list-style: none; font-size: 12px; line-height: 1.35 }
.history li { display: flex; gap: 9px; margin: 0 }
.history time { color: var(--dim) }
.refusal { color: var(--hot) }
