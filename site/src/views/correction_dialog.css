form { gap: 0.75rem }
h2, .alert { overflow-wrap: anywhere }
