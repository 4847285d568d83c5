.heading { --gap: 0.5rem; padding-block-end: 1.25rem; border-block-end: 1px solid var(--border) }
