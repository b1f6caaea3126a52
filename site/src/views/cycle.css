.weeks { display: grid; gap: 4px; container-type: inline-size; user-select: none }
.again { opacity: 0.45 }

.join {
  display: flex;
  align-items: center;
  gap: 0.4rem;
  margin: 0;
  font-size: 0.75rem;
  color: var(--muted-foreground);
}

.join::before, .join::after { content: ""; flex: 1; border-top: 1px dashed var(--input) }
