.removal { --gap: 0.75rem; border-color: light-dark(#e5c877, #6b5618); background: light-dark(#fffaeb, #262012) }
.removed { --gap: 0.4rem; padding-inline-start: 0.9rem; border-inline-start: 3px solid var(--border) }
h2, h3 { margin: 0; font-size: 1.15rem }
