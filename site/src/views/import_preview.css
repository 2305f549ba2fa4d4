.preview {
  display: grid;
  gap: 0.2rem;
  padding: 0.75rem;
  border-radius: var(--radius);
  background: var(--muted);
}

.preview p { overflow: hidden; text-overflow: ellipsis; white-space: nowrap }
