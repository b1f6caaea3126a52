.comparison { display: grid; gap: 0.25rem; min-width: 0; break-inside: avoid }
.comparison :global(thead th:first-child) { font: 700 1.15rem var(--font-heading); color: var(--foreground) }

.breach, .trend-worse { color: var(--destructive) }
.trend-better { color: var(--success) }
.trend-neither { color: var(--muted-foreground) }
