test "an item that was saved before it had a kind keeps its answer and its votes" {
  votes: List<Vote> = [Vote { labeler: "cy", said: 1 }, Vote { labeler: "bo", said: 0 }]
  expect Item.upgrade(ItemV1 { answer: 1, votes }) == Item { kind: :test(1), votes }
  expect Item.upgrade(ItemV1 { answer: none, votes }) == Item { kind: :unsettled, votes }
}
