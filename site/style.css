@import "stet/look";

/* The build works out the page's colors from this one. */
@palette { color: #1f4e6b; gray: warm }

:root {
  --font-heading: "Iowan Old Style", "Palatino Linotype", Palatino, Charter, Georgia, serif;
  --brass: light-dark(#8a6116, #dfb765);
  --background: light-dark(#faf7f1, #161412);
}

h1 { font-size: 1.75rem }
.brand { font-family: var(--font-heading) }
nav .badge { border-radius: 1rem; background: var(--destructive-fill); color: var(--destructive-foreground) }
.brand svg { color: #f0d08a }

.eyebrow { font-size: .75rem; font-weight: 600; letter-spacing: .06em; text-transform: uppercase }
.stats { grid-template-columns: repeat(auto-fit, minmax(4.5rem, 1fr)); column-gap: 1rem }
.side-by-side { display: grid; grid-template-columns: 1fr 1fr; gap: 1rem }

/* Text that someone typed keeps its line breaks, and can't stretch the page. */
.written { white-space: pre-line; overflow-wrap: anywhere }
dialog, h1, main p { overflow-wrap: anywhere }
.own-name { max-width: 12rem; overflow: hidden; text-overflow: ellipsis }
.instructions { padding: .5rem .75rem; border-radius: var(--radius); background: var(--warning-soft) }
.instructions b { color: var(--warning) }

.group, .cards { display: grid; gap: .65rem }
.cards { margin: 0; padding: 0; list-style: none }
.group > hgroup { display: flex; flex-flow: row wrap; align-items: baseline; gap: 0 .75rem }
:is(.group-raised, .group-late) > hgroup > :first-child { color: var(--destructive) }

.lobby { max-width: 28rem; padding-top: 10vh }
.lobby > hgroup { display: grid; justify-items: center; gap: .5rem; text-align: center }
.lobby > hgroup svg { width: 3rem; height: 3rem; color: var(--brass) }
.lobby > .muted { text-align: center }
.wordmark { font: 600 1.9rem/1.2 var(--font-heading); color: var(--foreground) }

.sign-in { width: 100%; max-width: 24rem; margin-inline: auto }
.signed-out { visibility: hidden }
.sign-in-again { width: 26rem; border: 0; background: none; box-shadow: none }
.sign-in-again[open] { display: grid; gap: 1rem }
.sign-in-again > .row { order: -1 }
.sign-in-again::backdrop { background: var(--background) }
