.scoreboard { display: grid; grid-template-columns: repeat(4, auto); gap: 10px 16px; margin: 0; padding-block: 10px }
.scoreboard > div { display: grid; grid-template-columns: minmax(2ch, auto) 1fr; align-items: center; align-content: space-between; gap: 0 8px }
dt { grid-column: 1 / -1; font-size: 12px; font-weight: 400 }
dd { margin: 0 }
.ours { font-size: 30px; font-weight: 700; line-height: 1.15 }
.ahead { color: var(--ready) }
.theirs { max-width: 76px; font-size: 11px; line-height: 1.2; color: var(--dim); cursor: help }
.theirs b { color: var(--ink) }

/* In two rows, the measures share their grid lines, so that figures line up both down and across. */
@media (max-width: 640px) {
  .scoreboard { grid-template-columns: repeat(2, min-content auto); column-gap: 8px }
  .scoreboard > div { grid-area: span 2 / span 2; grid-template: subgrid / subgrid }
}
