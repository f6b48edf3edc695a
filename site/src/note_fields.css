/* The thumbs' inner edges point at the distances, so each hangs over its end of the chart. */
.slider { position: absolute; inset: 0 -16px; width: auto; align-items: center }

.distances { display: flex; flex-wrap: wrap; align-items: start; gap: 0.5rem 1rem }
.distances > div { flex: 1 1 8rem; max-width: 13rem }
.distances > p { flex: 1 1 18rem; align-self: center; margin: 0; color: var(--primary-text); font-weight: 600 }

.kinds { display: flex; flex-flow: row wrap; gap: 0.5rem }
.kinds label {
  padding: 0.45rem 0.75rem;
  border: 1px solid var(--border);
  border-radius: var(--radius);
  cursor: pointer;
}
.kinds label:has(:checked) {
  border-color: var(--kind);
  background: color-mix(in srgb, var(--kind) 8%, transparent);
}

textarea { min-height: 6rem }
