.places input { flex: none; width: 4rem }
