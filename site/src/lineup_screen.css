.runner[aria-invalid] :global(input) { border-color: var(--destructive); outline-color: var(--destructive) }
.theirs { display: none; color: var(--destructive); font-weight: 600 }
.runner:has(+ :global(.field-error button)) .theirs { display: block }
