main {
  max-width: 76rem;
  margin-inline: auto;
  padding: 1.5rem 1rem 3rem;
}

main :global([role=tabpanel]) { margin: 0; padding: 0; outline: none }
main > :global(.alert) { margin-bottom: 1.25rem }
