.spread { justify-content: space-between }
.segmented button { min-width: min(2.75rem, 9vw); padding-inline: 0 }

.settings label { display: flex; align-items: center; gap: 0.4rem }
.settings :global(input) { width: 5.5rem }

.sum :global(tbody tr:last-child) { font-weight: 700 }
.sum :global(td:first-child) { overflow-wrap: anywhere }
