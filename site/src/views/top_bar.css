.top-bar {
  display: flex;
  flex-wrap: wrap;
  gap: 0.25rem 2rem;
  align-items: center;
  padding: 0.6rem max(1rem, 50vw - 37rem);
  border-bottom: 1px solid var(--border);
  background: var(--paper);
}

.logo {
  display: flex;
  gap: 0.5rem;
  align-items: center;
  color: var(--primary-text);
  font: 700 1.25rem var(--font-serif);
}

.tools { --gap: 0.15rem; margin-inline-start: auto }
