/* A sash crosses the corner of the runner's own leg. */
.own-leg {
  justify-content: space-between;
  padding: 1.1rem 1.25rem 1.1rem 4.25rem;
  border: 1px solid var(--border);
  border-radius: var(--radius);
  background:
    linear-gradient(115deg, transparent 2rem, var(--sash) 2.05rem 3.1rem, transparent 3.15rem),
    color-mix(in srgb, var(--sash) 6%, var(--card));
}
.own-leg h2 { font-family: var(--font-heading); font-size: 1.375rem }
