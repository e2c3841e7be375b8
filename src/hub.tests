test "a player who doesn't read is told once that they missed news, and stays in the game" {
  var state = State { game: Game(1) }, tx = Tx.for_test()
  _ = state.join("max", :marshal(none))
  _ = state.join("slow", :marshal(none))
  for _ in 0..1000 { _ = state.act(edit tx, "max", :turn(:inner)) }

  news = state.take_news("slow")
  expect news.size <= max_outbox_size + wording.missed_news.size
  expect news.ends_with(wording.missed_news) and news.count(wording.missed_news) == 1

  _ = state.act(edit tx, "max", :turn(:outer))
  expect state.take_news("slow") == "* max: unit 0 (mayor) takes the outer street at the bakery\n"
}
