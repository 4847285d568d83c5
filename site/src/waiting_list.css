section { border-block-start: 1px solid var(--border) }
.waiting { margin: 0; padding: 0; list-style: none }
li { display: grid; grid-template-columns: 2.25rem minmax(0, 1fr) auto; align-items: center; gap: 0.5rem 1.25rem; margin: 0; padding: 0.6rem 1.25rem }
li + li { border-block-start: 1px solid var(--border) }
h3 { margin: 0; font-size: 1.1rem; line-height: 1.25 }
.position { text-align: center; color: var(--muted-foreground); font: 600 1.1rem var(--font-heading); font-variant-numeric: lining-nums }
.message { grid-column: 2 / -1; padding-block-end: 0.4rem }

@media (width < 52rem) {
  li { grid-template-columns: 1.75rem minmax(0, 1fr) auto; column-gap: 0.6rem; padding-inline: 0.75rem }
}
