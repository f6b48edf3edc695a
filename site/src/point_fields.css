ol { margin: 0; padding: 0; list-style: none }
li { margin: 0 }

.point {
  display: grid;
  grid-template-columns: 7rem minmax(0, 1fr) 9rem 2.25rem;
  align-items: start;
  gap: 0.25rem 0.5rem;
}
.point strong { padding-top: 0.45rem }
.point input { width: 100%; min-width: 0 }

.between {
  display: flex;
  flex-wrap: wrap;
  gap: 0 1rem;
  margin: 0.25rem 0 0.25rem 1rem;
  padding: 0.5rem 0 0.5rem 6.3rem;
  border-left: 3px solid var(--sash);
  font-size: 0.875rem;
}
.leg-length { min-width: 8.5rem; color: var(--muted-foreground) }

@media (width < 40rem) {
  .point { grid-template-columns: minmax(0, 1fr) 7rem 2.25rem }
  .point strong { grid-column: 1 / -1 }
  .between { padding-left: 0.75rem }
}
