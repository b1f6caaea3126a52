.term {
  display: grid;
  grid-template-columns: 1.5rem minmax(0, 1fr);
  gap: 0.15rem 0.6rem;
  align-items: center;
  padding-block: 0.65rem;
  border-top: 1px solid var(--border);
}

h3 { margin: 0; font-size: 0.95rem }
.limit, .findings { grid-column: 2; font-size: 0.85rem }
.limit { display: flex; align-items: center; gap: 0.4rem; font-weight: 400; color: var(--muted-foreground) }
.limit input { width: 3.9rem; min-height: 0; height: 1.8rem; padding: 0; text-align: center; font-weight: 600 }

.outcome { display: grid; place-items: center; height: 1.5rem; border-radius: 50%; background: var(--accent) }
.is-kept { background: var(--free); color: var(--card) }
.is-broken { background: var(--breach); color: white }

.findings p { margin: 0.2rem 0 0; color: var(--destructive); line-height: 1.35; overflow-wrap: anywhere }
.findings details { margin-top: 0.25rem }

.weekend-hours {
  display: flex;
  flex-wrap: wrap;
  align-items: center;
  justify-content: space-between;
  gap: 0.4rem;
  padding-top: 0.65rem;
  border-top: 1px solid var(--border);
}

dl { display: grid; grid-template-columns: auto auto; gap: 0 0.5rem; margin: 0; font-size: 0.85rem }
dt { margin: 0; font-weight: 400; color: var(--muted-foreground) }
dd { margin: 0; font-weight: 600 }

@media (width >= 66rem) and (height >= 61rem) {
  .terms { position: sticky; top: 1rem }
}
