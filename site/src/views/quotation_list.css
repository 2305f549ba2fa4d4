ul { max-height: min(36rem, 65vh); margin: 0; padding: 0 2px 2px 0; overflow-y: auto; list-style: none }
li { margin: 0 0 1rem; padding-inline-start: 0.8rem; border-inline-start: 3px solid var(--ink) }
blockquote { padding: 0; border: 0; color: inherit; font-size: 1.1rem; line-height: 1.45 }
.link { font-size: inherit }
.chosen, .question { overflow-wrap: anywhere }
