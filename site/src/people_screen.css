.person { flex-wrap: nowrap; padding-block: 0.35rem }
.withdrawal ul { margin: 0; overflow-wrap: anywhere }
