/* A quote is someone else's words, so it's in a box of its own, and in a post's type. */
.quotation { display: grid; gap: 0.25rem; margin: 0; padding: 0.7rem 0.9rem; border-radius: var(--radius); background: color-mix(in srgb, var(--dye) 9%, transparent) }
figcaption { color: inherit; text-align: start }
blockquote { margin: 0; padding: 0; border: 0; color: inherit; font: inherit }

.original { --gap: 0.7rem }
