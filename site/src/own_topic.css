.own-topic { --gap: 0.6rem; outline: none }
h2, p { margin: 0 }
.has-turn { border-color: var(--primary); background: color-mix(in srgb, var(--primary) 7%, var(--card)) }
