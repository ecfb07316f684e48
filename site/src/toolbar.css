.row { --gap: 0.4rem }
