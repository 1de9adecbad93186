.packs :global(tr) { --row-background: var(--panel) }
.packs :global(:is(th, td)) { padding-inline: 4px; background: var(--panel); font-size: 12px }
.packs { padding: 12px 14px; font-size: 13px }
.link[aria-pressed="true"] { color: var(--followed); font-weight: 700 }
