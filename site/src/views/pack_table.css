.packs { --background: var(--panel); padding: 12px 14px; font-size: 13px }
.link[aria-pressed="true"] { color: var(--followed); font-weight: 700 }
