.places { margin: 0; padding: 0; list-style: none; overflow: hidden }

.place, .legend { display: grid; grid-template-columns: 2.25rem minmax(0, 1fr) minmax(0, 34%) 6.5rem; align-items: center; gap: 0.5rem 1.25rem; padding-inline: 1.25rem }
.legend { margin-block-end: 0.4rem }
.week { grid-column: 3; pointer-events: none }
.marks { display: flex; flex-wrap: wrap; justify-content: end; gap: 0.3rem }

.place { position: relative; min-height: 4.6rem; margin: 0; padding-block: 0.75rem }
.place + .place { border-block-start: 1px solid var(--border) }
.place:has(a:hover) { background: color-mix(in srgb, var(--dye) 6%, transparent) }

/* A place's link covers its whole row. */
.place a { text-decoration: none }
.place a::after { content: ""; position: absolute; inset: 0 }
.place h2 { margin: 0; font-size: 1.3rem; line-height: 1.25 }
.place h2 a { color: inherit }
.unread { background: var(--dye); color: var(--card); border-radius: 1rem; font-size: 0.78rem; font-weight: 600 }
.details { gap: 0.1rem 0.5rem; margin-block-start: 0.2rem; font-size: 0.87rem; overflow-wrap: anywhere }

.free .numeral { border: 1.5px dashed var(--dye); background: none; color: var(--dye) }

/* On a phone, the strand and its badge go under the title. */
@media (width < 52rem) {
  .place, .legend { grid-template-columns: 2.25rem minmax(0, 1fr) 6.25rem; column-gap: 0.75rem; padding-inline: 0.9rem }
  .place > :nth-child(2) { grid-column: 2 / -1 }
  .week { grid-column: 1 / 3 }
}
