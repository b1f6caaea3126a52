.cycle-strip { display: flex; width: 100%; container-type: inline-size }

.cycle-strip span {
  flex: 1;
  min-width: 0;
  background: var(--duty);
  color: var(--on-duty);
  font-size: min(0.62rem, 110cqw / var(--days));
  font-weight: 700;
  line-height: 1.15rem;
  text-align: center;
}

.cycle-strip .duty-off { color: transparent }
.cycle-strip span:nth-child(7n + 1) { border-radius: 3px 0 0 3px }
.cycle-strip span:nth-child(7n) { border-radius: 0 3px 3px 0 }
.cycle-strip span:nth-child(7n + 8) { margin-left: 3px }
