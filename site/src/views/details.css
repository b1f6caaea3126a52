.hours {
  display: grid;
  grid-template-columns: 3.8rem minmax(0, 1fr) auto minmax(0, 1fr);
  gap: 0.5rem;
  align-items: center;
}

.hours strong { padding: 0.3rem; border-radius: 5px; background: var(--duty); color: var(--on-duty); text-align: center }

@media (width < 30rem) {
  .hours { grid-template-columns: 3.2rem minmax(0, 1fr) auto minmax(0, 1fr); gap: 0.25rem }
  .hours input { padding-inline: 0.25rem }
}
