.runner[aria-invalid] :global(input) { border-color: var(--destructive); outline-color: var(--destructive) }

/* This depends on Stet's own markup. When two people's choices clash, Stet puts a .field-error with
   "Keep mine" and "Use theirs" buttons just after the field. It can't name the other runner there,
   since the field holds an id, so .theirs does, and is shown only beside those buttons.
   src/lineups.tests fails if that markup changes. */
.theirs { display: none; color: var(--destructive); font-weight: 600 }
.runner:has(+ :global(.field-error button)) .theirs { display: block }
