.counts :global(tr:has([aria-current=true])) { --row-background: var(--desk) }
.name { white-space: normal; text-align: start }
.measure { display: grid; gap: 0.2rem; width: 100%; min-width: 9rem; padding-block: 0.45rem 0.2rem; text-align: start }
.bar, .strip { height: 0.8rem; border-radius: 3px }
.bar { background: var(--ink) }
.strip { width: 100% }
svg { outline: 1px solid var(--border); shape-rendering: crispEdges }

.cover-tagged { fill: var(--primary-text) }
.cover-ruled_out { fill: light-dark(#d5d2c9, #4c4a44) }
.cover-waiting { fill: light-dark(#f6c667, #b5832a) }
.cover-unread { fill: var(--paper) }

.legend { --gap: 0.3rem 1rem }
.legend svg { display: inline; width: 0.7rem; height: 0.7rem; margin-inline-end: 0.35rem; border-radius: 2px }
