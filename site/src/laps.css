.laps { display: flex; flex-wrap: wrap; justify-content: center; gap: .5rem 0 }
.ring { --tone: var(--primary-text); width: 17rem; max-width: 100% }
.ring-full_circle { --tone: var(--destructive) }
.ring-finished { --tone: var(--success) }
.ring-taken_off { --tone: var(--brass) }
.track { fill: none; stroke: var(--input); stroke-width: 1.5; stroke-dasharray: 1 6; stroke-linecap: round }
.ring-full_circle .track { fill: var(--destructive-soft) }
.run { fill: none; stroke: var(--tone); stroke-width: 3.5 }
text { font-size: 11px; text-anchor: middle; fill: var(--muted-foreground) }
.caption { font: 600 15px var(--font-heading); fill: var(--tone) }
