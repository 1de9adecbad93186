.top-bar { display: flex; flex-wrap: wrap; align-items: center; justify-content: space-between; gap: 10px 24px; padding: 11px 2px }

.title { display: flex; align-items: center; gap: 11px }
.logo { display: grid; place-items: center; flex: none; width: 38px; height: 38px; border-radius: 10px; font-size: 20px; background: var(--ready); color: var(--night) }
hgroup { gap: 0 }
h1 { margin: 0; font-size: 18px; line-height: 1.2 }
hgroup p { margin: 0; font-size: 12px; color: var(--dim) }

.clock { display: flex; align-items: center; gap: 12px }
.time { font-size: 30px; line-height: 1 }
.conditions { color: var(--dim) }
.rush { width: 116px; padding: 3px 0; border: 1px solid var(--edge); border-radius: 99px; font-size: 12px; text-align: center; color: var(--dim) }
.rush.on { border-color: var(--fast); background: var(--fast); color: var(--night); font-weight: 700 }

.transport { display: flex; flex-wrap: wrap; align-items: center; gap: 6px }
.play { width: 88px }

@media (min-width: 961px) and (max-width: 1240px) {
  hgroup p { display: none }
}

@media (max-width: 640px) {
  .transport { gap: 6px 4px }
  .clock { flex: 1; justify-content: space-between }
}
