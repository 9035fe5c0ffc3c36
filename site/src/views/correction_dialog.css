form { gap: 0.75rem }
h2, form :global(.alert) { overflow-wrap: anywhere }
