.panel.stage { padding: 0; overflow: hidden }
.stage :global([role="tablist"]) { margin: 0; padding-inline: 14px }
.stage :global([role="tabpanel"]) { margin: 0; padding: 0 }

/* The zoom buttons go over the hills, where they hide no cabinet. */
.stage :global(:has(> [aria-label="Zoom in"])) { right: auto; left: 8px }
