.beside { display: flex; flex-wrap: wrap; align-items: center; justify-content: center; gap: 1rem 1.75rem }
/* The wheel mustn't move while it's being turned, though the text beside it changes. */
.wheel-box { flex: 0 1 23rem; align-self: start }
.offsets { flex: 1 1 18rem; display: grid; gap: 0.9rem }

.crew { display: grid; gap: 0.3rem }
label { display: flex; align-items: center; gap: 0.4rem; font-size: 0.85rem; font-weight: 400; color: var(--muted-foreground) }
strong { flex: 1; font-size: 0.95rem; color: var(--foreground) }
.crew :global(input) { width: 4rem; min-height: 0; height: 1.8rem; padding: 0 0.2rem 0 0.5rem; font-weight: 600 }

.staffing { flex: 1 1 12rem; margin: 0; font-size: 0.85rem }
