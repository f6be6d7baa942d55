.segmented > button[aria-pressed=true] { background: var(--tone); color: var(--card) }
.segmented > button[aria-pressed=true] :global(svg) { color: inherit }
.mark-finished { --tone: var(--success) }
.mark-worked_on { --tone: var(--primary-text) }
.mark-untouched { --tone: var(--muted-foreground) }
.shift-note { font-style: italic }

@media (max-width: 48rem) {
  .segmented { display: flex; width: 100% }
  .segmented > button { flex: 1; min-height: 2.5rem; padding-inline: .25rem }
}
