.scoreboard { display: grid; grid-template-columns: repeat(4, auto); gap: 10px 16px; margin: 0; padding-block: 10px }
.scoreboard > div { display: grid; grid-template-columns: minmax(2ch, auto) 1fr; align-items: center; align-content: space-between; gap: 0 8px }
dt { grid-column: 1 / -1; font-size: 12px; font-weight: 400 }
dd { margin: 0 }
.ours { font-size: 30px; font-weight: 700; line-height: 1.15 }
.ahead { color: var(--ready) }
.theirs { max-width: 76px; font-size: 11px; line-height: 1.2; color: var(--dim); cursor: help }
.theirs b { color: var(--ink) }

@media (max-width: 640px) {
  .scoreboard { grid-template-columns: 1fr 1fr }
}
