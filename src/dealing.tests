test "a new box goes to the least busy board, and stays with it" {
  var dealer = Dealer(["ann", "bo"])
  dealt = ["a", "a", "b", "c", "a", "d"].map(box => dealer.deal(box))
  expect dealt == ["ann", "ann", "bo", "bo", "ann", "bo"]
}
