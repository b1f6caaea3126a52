.cycle-strip { display: flex; width: 100%; container-type: inline-size }

.cycle-strip span {
  flex: 1;
  min-width: 0;
  background: var(--duty);
  color: var(--on-duty);
  font-size: min(0.62rem, 110cqw / var(--days));
  font-weight: 700;
  line-height: 1.15rem;
  text-align: center;
}

.cycle-strip .duty-off { color: transparent }
.cycle-strip span:nth-child(7n + 1) { border-radius: 3px 0 0 3px }
.cycle-strip span:nth-child(7n) { border-radius: 0 3px 3px 0 }
.cycle-strip span:nth-child(7n + 8) { margin-left: 3px }

.weekend-strip { display: grid; grid-template-columns: 3.8rem 1fr; align-items: center }
.weekend-strip small { font-size: 0.72rem; color: var(--muted-foreground) }
.marks { display: flex; align-items: center; gap: 2px; height: 0.85rem }
.marks span { flex: 1; height: 3px; border-radius: 2px; background: var(--input); opacity: 0.5 }
.marks .free { height: 100%; background: var(--free); opacity: 1 }
