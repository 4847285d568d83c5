.notices { display: grid; gap: 0.5rem; padding: 0.9rem 1.25rem; list-style: none; background: color-mix(in srgb, var(--primary) 7%, var(--card)) }
li { display: grid; grid-template-columns: auto minmax(0, 1fr); align-items: center; gap: 0.75rem; margin: 0; color: var(--primary-text); overflow-wrap: anywhere }
