h1 { font-size: clamp(1.3rem, 3vw, 1.7rem); line-height: 1.5 }
hr { width: 100%; margin: 0 }
article { --gap: 0.75rem }
footer :global(button) { flex: 1; min-height: 2.75rem; font-size: 1rem }
.others:not(.muted) { color: var(--primary-text); font-weight: 600 }
.coming { margin: 0; padding: 0; list-style: none }
.coming li { margin: 0; padding-block: 0.55rem; border-top: 1px solid var(--border); font-size: 1.05rem }
.queues { --gap: 0.5rem }
.queues button { justify-content: space-between; width: 100%; height: auto; padding: 0.5rem; white-space: normal; text-align: start }
.queues button .muted { white-space: nowrap }
