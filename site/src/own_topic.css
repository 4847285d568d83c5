.own-topic { --gap: 0.6rem; outline: none }
h2, p { margin: 0 }
