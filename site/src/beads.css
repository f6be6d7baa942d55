circle { stroke-width: 1.5 }
path { fill: none; stroke: var(--card); stroke-width: 2; stroke-linecap: round; stroke-linejoin: round }
.finished circle { fill: var(--success) }
.worked_on circle { fill: var(--primary-text) }
.untouched circle { fill: var(--accent); stroke: var(--input) }
.untouched path { stroke: var(--muted-foreground) }
.unmarked circle { fill: var(--card); stroke: var(--input); stroke-dasharray: 3.1 3.1 }
.excused circle { fill: var(--card); stroke: var(--foreground) }
.excused path { stroke: var(--foreground) }
.author { fill: var(--card); stroke: var(--brass) }
.author.returned { stroke: var(--destructive); stroke-width: 3 }

.legend { display: flex; flex-wrap: wrap; justify-content: center; gap: .4rem 1.25rem; padding: 0; color: var(--muted-foreground); font-size: .8rem }
.legend li { display: flex; align-items: center; gap: .35rem; margin: 0 }
.legend svg { width: 1.25rem; height: 1.25rem }
