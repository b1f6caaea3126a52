.sides { display: grid; grid-template-columns: repeat(2, minmax(0, 1fr)); gap: 0.6rem; container-type: inline-size }

/* Only the room decides where the badge goes. If its words did, a new verdict could move the days. */
.choice {
  display: grid;
  grid-template-columns: minmax(0, 1fr) auto;
  align-items: center;
  gap: 0.25rem 0.75rem;
  padding: 0.5rem 0.9rem;
  border: 1px solid var(--input);
  border-radius: 10px;
  text-align: left;
}

.choice[aria-pressed="true"] {
  background: var(--card);
  border-color: var(--primary-text);
  box-shadow: 0 0 0 1.5px var(--primary-text);
}

.names { display: grid; min-width: 0; line-height: 1.3 }
strong { overflow: hidden; text-overflow: ellipsis; white-space: nowrap }

@container (width < 40rem) {
  .choice { grid-template-columns: minmax(0, 1fr) }
  .badge { justify-self: start }
}
