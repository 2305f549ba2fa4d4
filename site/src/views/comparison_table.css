.comparison { --gap: 0.5rem }
.comparison :global(:is(th, td)), .comparison :global(td)::before { white-space: normal; overflow-wrap: anywhere }

.cell {
  display: flex;
  flex-flow: row wrap;
  gap: 0 0.35rem;
  justify-content: start;
  width: 100%;
  min-width: 4.5rem;
  padding-block: 0.2rem 0.4rem;
  border-radius: 0;
  background: linear-gradient(to right, var(--ink) var(--share), var(--muted) 0) 0 100% / 4.5rem 3px no-repeat;
  text-align: start;
  white-space: nowrap;
}

.cell:hover { background-color: var(--wash) }

.sideways { font-weight: 600 }
.sideways span { display: flex; gap: 0.35rem; align-items: center }

/* On a phone each theme is a card. Elsewhere, the headers and themes stay put as the rest scrolls. */
@media screen and (min-width: 40rem) {
  .comparison :global(.pin-first) { max-height: 80vh; margin-inline-start: 0; padding-inline-start: 0 }
  .is-cut-off :global(.pin-first) { mask-image: linear-gradient(to left, #0005, #000 4rem) }
  .comparison :global(:is(th, td):first-child) { width: 12rem; min-width: 12rem }
  .comparison :global(td) { padding-block: 0.35rem; vertical-align: top }
  .cell { flex-direction: column; align-items: start; line-height: 1.3 }
}
