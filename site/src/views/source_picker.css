textarea { min-height: 8rem; max-height: 14rem }
.empty { display: flex; flex-flow: row wrap; gap: 0.6rem; align-items: center; justify-content: center; padding: 0.9rem }
.empty :global(button) { margin: 0 }
