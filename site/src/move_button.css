.move { --gap: 0.6rem }
