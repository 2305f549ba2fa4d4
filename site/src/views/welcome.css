.welcome {
  display: grid;
  grid-template-columns: minmax(0, 1.15fr) minmax(0, 1fr);
  gap: 3.5rem;
  align-items: start;
  padding-top: 3rem;
}

.pitch { --gap: 1.6rem }
h1 { font-size: clamp(1.9rem, 4vw, 2.9rem); line-height: 1.12 }
h1 em { display: block; color: var(--primary-text) }
.lead { font-size: 1.1rem; line-height: 1.6 }
figure { rotate: -1deg }
.verbatim { font-size: 1.4rem; line-height: 1.7 }
mark { padding: 0; border-radius: 0; background: var(--wash); color: inherit }
.early { --hue: 85; border-bottom: 3px solid var(--ink) }
.missed { --hue: 222; border-bottom: 3px dashed var(--ink) }

@media (max-width: 56rem) {
  .welcome { grid-template-columns: minmax(0, 1fr); gap: 2rem; padding-top: 0.5rem }
}
