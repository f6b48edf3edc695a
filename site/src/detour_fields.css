.detour {
  display: grid;
  grid-template-columns: minmax(0, 1fr) repeat(3, 8.5rem) 2.25rem;
  align-items: start;
  gap: 0.5rem;
}
.detour input { width: 100%; min-width: 0 }
.detour > button { margin-top: 1.5rem }

.offers { max-height: 20rem; overflow-y: auto }
.offers small { white-space: normal }

@media (width < 48rem) {
  .detour { grid-template-columns: minmax(0, 1fr) 2.25rem }
  .detour > div { grid-column: 1 }
  .detour > button { grid-area: 1 / 2 }
}
