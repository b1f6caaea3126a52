.report { max-width: 66rem; margin-inline: auto; padding: clamp(0.9rem, 4vw, 2.75rem) }
.report > * + * { margin-top: 1.75rem }
.report h2 { font-size: 1.7rem; line-height: 1.2 }
h3 { margin: 0; font: 700 1.3rem var(--font-heading); break-after: avoid; overflow-wrap: anywhere }

.pair { display: grid; grid-template-columns: repeat(2, minmax(0, 1fr)); gap: 1.5rem 2.5rem }
.by-crew .pair { margin-top: 0.75rem }

.outline .row { justify-content: space-between }
.chart { display: grid; gap: 2px; margin-block: 0.5rem; container-type: inline-size; --track-height: 2.3rem }
.outline p, .method { margin-bottom: 0; font-size: 0.8rem; color: var(--muted-foreground); overflow-wrap: anywhere }
.response textarea { width: 100%; margin-top: 0.5rem }
.response p { white-space: pre-wrap; overflow-wrap: anywhere }
.kept { white-space: nowrap }
.outcomes .danger { overflow-wrap: anywhere }

.report :global(table) { font-size: 0.85rem }

@media print, (width >= 48rem) {
  .report :global(:is(th, td)) { height: auto; padding-block: 0.3rem }
}

@media screen and (width < 48rem) {
  .pair { grid-template-columns: minmax(0, 1fr) }
  .by-crew :global(:is(th, td)) { height: auto; padding: 0.3rem 0.2rem; font-size: 0.78rem }
}

@media print {
  .report { max-width: none; padding: 0; border: 0; box-shadow: none; break-inside: auto }
  .response textarea, .response.is-blank { display: none }
  .by-crew { break-inside: avoid }
}
