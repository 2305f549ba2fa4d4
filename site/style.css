@import "stet/look";

@palette { color: #1f5f5b; gray: warm }

:root {
  --radius: 10px;
  --font-serif: "Iowan Old Style", Charter, Georgia, "Liberation Serif", serif;
  --font-heading: var(--font-serif);
  --desk: light-dark(#f6f3ec, #171614);
  --paper: light-dark(#fffefb, #22211e);
  --background: light-dark(#fffefb, #22211e);
}

html, body { background: var(--desk) }
h1, h2, h3, p, blockquote, figure { margin: 0 }
h1, h2, h3 { overflow-wrap: anywhere }
h2 { font-family: var(--font-serif); font-size: 1.35rem }

/* An element sets --hue to its theme's, and gets a strong ink and a pale wash of it. */
.themed {
  --ink: light-dark(oklch(0.62 0.15 var(--hue)), oklch(0.76 0.13 var(--hue)));
  --wash: light-dark(oklch(0.94 0.06 var(--hue)), oklch(0.35 0.055 var(--hue)));
}

.paper {
  min-width: 0;
  padding: 1.25rem;
  border: 1px solid var(--border);
  border-radius: 14px;
  background: var(--paper);
  box-shadow: 0 1px 2px #0000000a, 0 8px 24px -16px #00000030;
}

/* The work is on the left, and what it draws on is on the right. */
.desk {
  display: grid;
  grid-template-columns: minmax(0, 1fr) 24rem;
  gap: 1.25rem;
  align-items: start;
}

.desk > .stack { --gap: 1.25rem; min-width: 0 }
.desk article.paper { padding: 1.5rem 2rem }

.eyebrow {
  color: var(--muted-foreground);
  font: 600 0.75rem var(--font-sans);
  letter-spacing: 0.06em;
  text-transform: uppercase;
}

.hint { font-size: 0.85rem }

/* What shows when a queue has run out. */
.desk article.milestone { align-items: center; justify-items: center; padding-block: 3.5rem; text-align: center }
.milestone .row { justify-content: center }
.milestone button { align-self: center; max-width: 100%; height: auto; min-height: 2.25rem; white-space: normal; overflow-wrap: anywhere }
.milestone > svg { width: 2.5rem; height: 2.5rem; color: var(--primary-text) }

/* A respondent's own words keep their spaces and line breaks. */
.verbatim {
  font-family: var(--font-serif);
  white-space: pre-wrap;
  overflow-wrap: anywhere;
}

/* A long answer mustn't push the question about it out of view. */
dialog.confirm p { max-height: 50vh; overflow-y: auto; white-space: pre-wrap; overflow-wrap: anywhere }

/* The split dialog has buttons all the way down, so it leaves a band below it for the newest notice. */
dialog.split-dialog { inset-block: 1rem 5.5rem; max-height: calc(100dvh - 6.5rem) }
.split-dialog .toasts { --toasts-inset: auto 1rem 0.5rem auto }
.split-dialog .toast { max-height: 4.5rem; overflow-y: auto }
.split-dialog .toast ~ .toast { display: none }

button kbd {
  min-width: 1.35rem;
  padding: 0 0.3rem;
  border: 1px solid color-mix(in srgb, currentColor 35%, transparent);
  background: none;
  box-shadow: none;
  color: inherit;
  text-align: center;
}

@media (max-width: 56rem) {
  .desk { grid-template-columns: minmax(0, 1fr) }
  .paper, .desk article.paper { padding: 1rem }
}

@media (hover: none) {
  button kbd { display: none }
}
