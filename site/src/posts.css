.posts { margin: 0; padding: 0; list-style: none }
.post { position: relative; display: grid; grid-template-columns: 2.25rem minmax(0, 1fr); gap: 0.9rem; margin: 0; padding-block-end: 1.5rem }
.post > :global(.avatar) { width: 2.25rem; height: 2.25rem; font-size: 0.85rem }

/* The thread itself, which runs from each writer to the next. */
.post:not(:last-child)::before { content: ""; position: absolute; inset-block: 2.5rem 0.25rem; inset-inline-start: calc(1.125rem - 1px); border-inline-start: 2px solid var(--dye); opacity: 0.55 }
.post:last-child { padding-block-end: 0 }

.byline { display: flex; flex-wrap: wrap; align-items: baseline; gap: 0 0.6rem; margin-block: 0.35rem 0.25rem; font-size: 0.9rem }

#unread { display: flex; align-items: center; gap: 0.75rem; margin-block-end: 1rem; scroll-margin-block-start: 8rem }
#unread::after { content: ""; flex: 1; border-block-start: 1px solid }
