.pile :global(.tracing) { stroke-width: 0.6; opacity: 0.75 }
