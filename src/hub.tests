test "a player who doesn't read is told once that they missed news, and stays in the game" {
  var state = State { game: Game(1) }, tx = Tx.for_test()
  _ = state.join("max", :marshal(none))
  _ = state.join("slow", :marshal(none))
  for _ in 0..1000 { _ = state.act(edit tx, "max", :turn(:inner)) }

  news = state.take_news("slow")
  expect (31 << 10) < news.size <= (32 << 10) + wording.missed_news.size
  expect news.ends_with(wording.missed_news) and news.count(wording.missed_news) == 1

  _ = state.act(edit tx, "max", :turn(:outer))
  expect state.take_news("slow") == "* max: unit 0 (mayor) takes the outer street at the bakery\n"
}

test "every marshal hears who waits with a load, and no other resident does" {
  var state = State { game: Game(1) }, tx = Tx.for_test()
  for name in ["max", "meg"] { _ = state.join(name, :marshal(none)) }
  for name in ["ann", "bob"] { _ = state.join(name, :resident) }
  _ = state.act(edit tx, "ann", :follow(none))
  for _ in 0..24 { state.tick(edit tx) }
  _ = state.act(edit tx, "ann", :set_out(:cross(:e)))
  for _ in 0..10 { state.tick(edit tx) }

  news = "* beat 28: ann waits at E with a cake, for a gap of 5 beats\n"
  expect state.take_news("max") == news
  expect state.take_news("meg") == news
  expect state.take_news("bob") == ""
}

test "a player who leaves takes up no room" {
  var state = State { game: Game(1) }, tx = Tx.for_test()
  _ = state.join("ann", :resident)
  _ = state.act(edit tx, "ann", :watch(true))
  state.tick(edit tx)
  state.leave("ann")
  expect not state.outboxes.has("ann") and state.watchers.is_empty()
}
