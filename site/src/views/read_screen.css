progress { flex: 1; width: 0; min-width: 1.5rem; max-width: min(12rem, 25%) }

footer {
  padding-top: 1rem;
  border-top: 1px solid var(--border);
}

ul { display: grid; gap: 0.5rem; margin: 0; padding: 0; list-style: none }
li { display: flex; gap: 0.75rem; align-items: center; justify-content: space-between; margin: 0 }
li q { margin-inline-start: 0.6rem; font-size: 1.05rem }
.reminder { padding: 0.9rem 1.25rem; border: 1px dashed var(--input); border-radius: 14px }

/* The answer stays in sight beside a long list of themes. */
@media (min-width: 56.01rem) {
  .in-hand { position: sticky; top: 1rem }
}
