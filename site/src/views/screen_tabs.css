.screens { margin-bottom: -0.6rem }
.screens :global([role=tablist]) { border: 0; box-shadow: none }
.screens :global([role=tab]) { height: auto; padding-block: 0.3rem 0.9rem }

@media (max-width: 50rem) {
  .screens { order: 1; width: 100% }
}
