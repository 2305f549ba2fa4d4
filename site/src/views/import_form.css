form { max-width: none }
textarea { min-height: 8rem; max-height: 14rem }
fieldset { max-height: 12rem; overflow-y: auto }
.empty { display: flex; flex-flow: row wrap; gap: 0.6rem; align-items: center; justify-content: center; padding: 0.9rem }
.empty :global(button) { margin: 0 }

.preview {
  display: grid;
  gap: 0.2rem;
  padding: 0.75rem;
  border-radius: var(--radius);
  background: var(--muted);
}

.preview p { overflow: hidden; text-overflow: ellipsis; white-space: nowrap }
