.week {
  display: grid;
  grid-template-columns: 3.4rem minmax(0, 1fr) 4.6rem;
  gap: 0.5rem;
  align-items: center;
  font-size: 0.78rem;
  color: var(--muted-foreground);
}

.days { display: grid; grid-template-columns: repeat(7, minmax(0, 1fr)) }
.names .days { text-align: center }

/* The background has a line at each midnight, and a shade over the weekend. One that ends on
   Monday comes back at the start of the row. */
.track {
  position: relative;
  height: var(--track-height, 3.7rem);
  border-radius: 6px;
  background:
    linear-gradient(to left, var(--card) 2px, transparent 2px) 1px 0 / calc(100% / 7) 100%,
    linear-gradient(
      to right,
      var(--weekend) calc(var(--ends) - 100%),
      var(--weekday) 0 var(--begins),
      var(--weekend) 0 var(--ends),
      var(--weekday) 0
    );
}

.drawing { position: absolute; inset: 0; pointer-events: none }

.block, .flag {
  position: absolute;
  top: 25%;
  height: 50%;
  display: flex;
  align-items: center;
  justify-content: center;
  border-radius: 5px;
  font-weight: 700;
  line-height: 1;
  white-space: nowrap;
}

.block { background: var(--duty); color: var(--on-duty) }
.flag { font-size: 0.68rem }

.flag-rest, .flag-recovery {
  z-index: 1;
  border: 1.5px dashed var(--destructive);
  background: var(--destructive-soft);
}

.flag-night_run, .flag-shift_run { height: 3px; background: var(--breach) }
.flag-night_run { top: calc(88% - 1px) }
.flag-shift_run { top: calc(12% - 2px) }

/* A frame round the seven days, whose label is in a corner to keep clear of the others. */
.flag-seven_days { top: 0; height: 100%; align-items: end; justify-content: start; border: 1.5px solid var(--breach) }
.flag-seven_days span { margin-bottom: -3px }
.flag-seven_days.carried-on { justify-content: end; border-right: 0 }
.flag-seven_days.carried-in { border-left: 0 }
.flag-seven_days.carried-in span { display: none }

.flag span {
  padding: 1px 0.45em;
  border-radius: 1rem;
  background: var(--breach);
  color: white;
}

:is(.flag-rest, .flag-recovery) .raised { position: absolute; bottom: 100% }

.carried-in { border-top-left-radius: 0; border-bottom-left-radius: 0 }
.carried-on { border-top-right-radius: 0; border-bottom-right-radius: 0 }

.weekend { line-height: 1.2 }
.is-free { color: var(--success); font-weight: 700 }
.is-spoiled { color: var(--destructive); font-weight: 700 }

@container (width < 34rem) {
  .week { grid-template-columns: 0.8rem minmax(0, 1fr) 2.7rem; gap: 0.25rem; font-size: 0.62rem }
  .week-number span { display: none }
  .block, .flag { border-radius: 2px; font-size: 0.58rem }
  :is(.flag-rest, .flag-recovery) span { position: absolute; bottom: 100% }
}
