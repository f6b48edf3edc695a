.chart {
  position: relative;
  display: grid;
  grid-template-columns: auto minmax(0, 1fr);
  gap: 0.25rem 1rem;
  margin-inline: 0;
  padding: 1rem 1.5rem 0.75rem 1rem;
  border: 1px solid var(--border);
  border-radius: var(--radius);
  background: var(--card);
  print-color-adjust: exact;
  break-inside: avoid;
}

.lane { display: contents }
.lane > span {
  display: flex;
  align-items: center;
  gap: 0.4rem;
  font-size: 0.8125rem;
  color: var(--muted-foreground);
}
.lane strong { color: var(--foreground) }

.track {
  position: relative;
  height: 1.375rem;
  background: linear-gradient(var(--border), var(--border)) center / 100% 1px no-repeat;
}
.track:has(.leg) { height: 2.5rem }

.mark {
  position: absolute;
  inset-block: 0.3rem;
  min-width: 2px;
  border-radius: 3px;
  background: color-mix(in srgb, var(--kind) 75%, transparent);
}
.mark:hover { filter: brightness(1.2) }
.mark.spot {
  min-width: 0.775rem;
  border-radius: 50%;
  background: var(--kind);
  box-shadow: 0 0 0 2px var(--card);
  translate: -50%;
}
.mark.gap {
  border: 1px solid var(--input);
  background: repeating-linear-gradient(135deg, var(--input) 0 1px, var(--card) 1px 5px);
}

.mark.leg {
  display: flex;
  flex-wrap: wrap;
  align-items: center;
  justify-content: center;
  overflow: hidden;
  border-inline: 1px solid var(--card);
  background: var(--primary);
  color: var(--primary-foreground);
  font-weight: 600;
  text-decoration: none;
}
/* A number that doesn't fit wraps below this and out of sight, so that 47 is never cut to 4. */
.mark.leg::before { content: ""; height: 100% }
.mark.own { background: var(--sash); color: var(--background) }

.mark.detour { inset-block: 0 auto; height: 0.4rem; border-radius: 0 0 3px 3px; background: var(--detour) }
.track:has(.detour) { height: 1.5rem; background: none }
.detour-name { position: absolute; bottom: 0; display: flex; color: var(--detour); font-size: 0.75rem; line-height: 1rem }
.detour-name strong { overflow: hidden; color: inherit; text-overflow: ellipsis; white-space: nowrap }

.guides { position: absolute; grid-column: 2 / 3; inset: 1rem 0 2.125rem; pointer-events: none }
.guides span {
  position: absolute;
  inset-block: 0;
  min-width: 1px;
  background: color-mix(in srgb, var(--sash) 45%, transparent);
}

.axis .track { border-top: 1px solid var(--muted-foreground); background: none; margin-top: 0.25rem }
.tick {
  position: absolute;
  padding-top: 0.3rem;
  background: linear-gradient(currentColor, currentColor) top / 1px 0.25rem no-repeat;
  color: var(--muted-foreground);
  font-size: 0.75rem;
  translate: -50%;
}

@media (width < 40rem) {
  .chart { column-gap: 0.6rem; padding-inline: 0.6rem 1rem }
  .axis > span { max-width: 2.2rem; font-size: 0.7rem; line-height: 1 }
}
