.timeline {
  display: grid;
  grid-template-columns: auto minmax(0, 1fr);
  column-gap: 1.25rem;
  margin: 0;
  padding: 0;
  list-style: none;
  print-color-adjust: exact;
}

li {
  display: grid;
  grid-column: 1 / -1;
  grid-template-columns: subgrid;
  margin: 0;
  break-inside: avoid;
  scroll-margin-top: 6rem;
}

.distance { font-weight: 600; font-variant-numeric: tabular-nums; text-align: end; white-space: nowrap }
.time { display: block; color: var(--primary-text) }
li:target .distance { color: var(--sash) }

.body {
  position: relative;
  display: grid;
  align-content: start;
  gap: 0.2rem;
  padding: 0 0 1.5rem 1.25rem;
  border-left: 3px solid var(--border);
}
.body::before {
  content: "";
  position: absolute;
  top: 0.2rem;
  left: -1.5px;
  width: 0.875rem;
  height: 0.875rem;
  border-radius: 50%;
  background: var(--kind);
  box-shadow: 0 0 0 3px var(--background);
  translate: -50%;
}
li:last-child .body { padding-bottom: 0; border-color: transparent }
.body p { margin: 0 }
.details { --gap: 0.25rem 0.75rem }

.handover .body::before { border-radius: 2px; background: var(--foreground); rotate: 45deg }
.junction .body::before { border: 3px solid var(--detour); border-radius: 2px; background: var(--background); rotate: 45deg }

.gap .distance { color: var(--muted-foreground); font-weight: 400 }
.gap .body { border-left-style: dotted }
.gap .body::before { border: 2px solid var(--muted-foreground); background: var(--background) }
.unknown {
  margin-top: -0.45rem;
  padding: 0.4rem 0.75rem;
  border: 1px dashed var(--input);
  border-radius: var(--radius);
  color: var(--muted-foreground);
}

/* A phone has no room for a column of distances, so each goes above its note. */
@media screen and (width < 40rem) {
  li { position: relative; display: block; margin-left: 0.4rem; padding-left: 1.1rem; border-left: 3px solid var(--border) }
  li:last-child { border-color: transparent }
  .distance { text-align: start }
  .body, .gap .body { position: static; padding-left: 0; border: 0 }
  .unknown { margin-top: 0.25rem }
}
