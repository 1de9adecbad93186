.panel.stage { padding: 0; overflow: hidden }
.stage :global([role="tablist"]) { margin: 0; padding-inline: 14px }
.stage :global([role="tabpanel"]) { margin: 0; padding: 0 }
