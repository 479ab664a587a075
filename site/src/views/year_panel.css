/* The legend wraps by the panel's width alone, so the land stays still as the headline changes. */
h2 { flex: 1 1 33rem }
