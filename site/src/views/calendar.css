.months { display: grid; grid-template-columns: repeat(auto-fill, minmax(min(11.5rem, 45%), 1fr)); gap: 1rem min(1.4rem, 4%) }

h3 { display: flex; justify-content: space-between; align-items: baseline; margin: 0 0 0.2rem; font-size: 0.9rem }
h3 small { font-weight: 400; color: var(--muted-foreground) }

.dates { display: grid; grid-template-columns: repeat(7, 1fr); gap: 2px; font-size: 0.7rem; text-align: center }
.initial { color: var(--muted-foreground) }
.date {
  display: grid;
  grid-template-rows: repeat(2, 0.8rem);
  padding-block: 0.1rem;
  border-radius: 3px;
  background: var(--duty);
  color: var(--on-duty);
  line-height: 0.8rem;
}

.duty-off { --duty: var(--weekday); --on-duty: var(--muted-foreground) }
.free { --edge: var(--free) }
.free.duty-off, .legend .free { --duty: var(--success-soft); --on-duty: var(--success) }
.date.free { box-shadow: inset 0 0 0 2px var(--edge); font-weight: 700 }

.legend { display: flex; flex-wrap: wrap; gap: 0.2rem 0.8rem; font-size: 0.8rem }
.legend span { display: flex; align-items: center; gap: 0.3rem }

.legend span::before {
  content: "";
  flex: none;
  width: 0.85rem;
  height: 0.85rem;
  border-radius: 3px;
  background: var(--duty);
  box-shadow: inset 0 0 0 2px var(--edge, #8881);
}
