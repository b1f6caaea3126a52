.weeks { display: grid; gap: 4px; container-type: inline-size; user-select: none }
.again { opacity: 0.45 }

.join {
  display: flex;
  align-items: center;
  gap: 0.4rem;
  margin: 0;
  font-size: 0.75rem;
  color: var(--muted-foreground);
}

.join::before, .join::after { content: ""; flex: 1; border-top: 1px dashed var(--input) }

.brushes { display: grid; grid-template-columns: repeat(4, minmax(0, 1fr)); gap: 0.4rem; flex: 0 1 27rem }
.tools { align-self: start; --gap: 0 }

.brush {
  display: grid;
  gap: 0;
  place-content: start;
  padding: 0.3rem 0.5rem;
  border: 1px solid var(--border);
  border-left: 7px solid var(--duty);
  border-radius: 7px;
  text-align: left;
  line-height: 1.25;
  overflow-wrap: anywhere;
}

.brush.added { grid-column: span 2 }
.brush small { color: inherit; font-size: 0.72rem; white-space: nowrap }
.brush .night-note { font-weight: 600; white-space: normal }
.night-note.unused { visibility: hidden }

.brush[aria-pressed="true"] {
  background: var(--duty);
  color: var(--on-duty);
  border-color: var(--duty);
  box-shadow: 0 0 0 2px var(--foreground);
}

.day { height: 100%; min-width: 0; border-radius: 5px; cursor: cell }
.overhang { position: absolute; top: 25%; height: 50%; cursor: cell }

@media (hover: hover) {
  .day:hover { background: color-mix(in srgb, var(--duty) 25%, transparent) }
}

@media (width < 40rem) {
  .brush { padding-inline: 0.25rem; border-left-width: 5px }
  .brush small { font-size: 0.62rem }
}
