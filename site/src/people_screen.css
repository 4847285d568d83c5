.person { flex-wrap: nowrap; padding-block: 0.35rem }
