.disputes { border-color: light-dark(#e5c877, #6b5618); background: light-dark(#fffaeb, #262012) }
