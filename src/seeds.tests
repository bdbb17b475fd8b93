fn revealed(piece: Str) -> Contribution { Contribution { seal: hash(piece), piece } }

test "the seed is the hash of the sorted pieces, one to a line" {
  expect seed_from([revealed("pear"), revealed("apple")])
    == "e22559226f2a9d1bc76ca2adf0b08155312a4176e497a33764502014654b09b3"
}

test "any one observer changes the seed" (others: List<Text>, first: Text, second: Text) {
  given = others.map(piece => revealed(piece))
  expect (seed_from(given + [revealed(first)]) == seed_from(given + [revealed(second)]))
    == (first == second)
}
