.times { margin: 0; color: var(--foreground); font-size: .9rem; font-weight: 500 }
.time-change { margin: 0; padding-inline-start: .6rem; border-inline-start: 2px solid var(--brass); color: var(--muted-foreground) }
.time-change small { display: block }
