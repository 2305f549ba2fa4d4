progress { width: min(12rem, 25%) }

footer {
  padding-top: 1rem;
  border-top: 1px solid var(--border);
}
