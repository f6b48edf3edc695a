@import "stet/look";

/* Indigo cloth and warm paper, with the vermilion of a sash for what's yours. */
@palette { color: #2f3f8f; gray: warm }

:root {
  --font-heading: "Iowan Old Style", "Hiragino Mincho ProN", "Yu Mincho", Georgia, serif;
  --sash: light-dark(#c2381f, #ff8a6e);
  --detour: light-dark(#0c7068, #5fd4c6);
}

form.full { max-width: none }
.columns.top { align-items: start }
.tiles { display: grid; grid-template-columns: repeat(auto-fill, minmax(min(19rem, 100%), 1fr)); gap: 1rem }
.tiles input { width: 100%; margin-block: 0.25rem }
.with-aside { display: grid; align-items: start; gap: 3rem; padding-top: 1.25rem }
@media screen and (width >= 60rem) { .with-aside { grid-template-columns: minmax(0, 1fr) 19rem } }
@media print { .shell > header, .screen-only { display: none !important } }

.kind-climb { --kind: light-dark(#b8400f, #fb9a62) }
.kind-descent { --kind: light-dark(#1f7a45, #67cf93) }
.kind-wind { --kind: light-dark(#0b6fa3, #6cc3f0) }
.kind-corner { --kind: light-dark(#7a43c2, #c0a0f5) }
.kind-landmark { --kind: light-dark(#8f6400, #e6bd4f) }
.kind-surface { --kind: light-dark(#566270, #aab6c4) }
.kind-tactics { --kind: light-dark(#b42d6e, #f58cbc) }
.kind {
  display: inline-flex;
  align-items: center;
  gap: 0.35rem;
  color: var(--kind);
  font-weight: 600;
  vertical-align: top;
}
.note-text { max-width: 65ch; font-size: 1rem; white-space: pre-line; overflow-wrap: anywhere }

.welcome {
  display: grid;
  grid-template-columns: repeat(auto-fit, minmax(min(20rem, 100%), 1fr));
  place-content: center;
  align-items: center;
  gap: 3rem;
  max-width: 60rem;
  min-height: 100dvh;
  margin-inline: auto;
  padding: 1.5rem;
}
.welcome h1 { font-size: 2.75rem; line-height: 1.1 }
.welcome h1 + p { font-size: 1.125rem; color: var(--muted-foreground) }
.sash { display: grid; grid-template-columns: 5fr 3fr 6fr 4fr; gap: 4px; transform: skewX(-25deg) }
.sash i { height: 0.75rem; background: var(--primary) }
.sash i:nth-child(3) { background: var(--sash) }

.sign-in { width: 100%; max-width: 24rem; margin-inline: auto }
.signed-out { visibility: hidden }
.sign-in-again { width: 26rem; border: 0; background: none; box-shadow: none }
.sign-in-again[open] { display: grid; gap: 1rem }
.sign-in-again > .row { order: -1 }
.sign-in-again::backdrop { background: var(--background) }
