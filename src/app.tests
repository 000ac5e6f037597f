import ./round { Layout }

// Swaps in a round whose one seed is in the nest, and wins it.
fn win_with(edit state: App, twists: Size) {
  state.start_round()
  state.make_move(:steer(:stop))
  state.game = Round.new(Layout { ..state.level().layout, seeds: [state.game.nest] }, 2, twists)
  state.advance()
}

test "a worse win doesn't replace a better one" {
  var state = App.new()
  win_with(edit state, 4000)
  expect state.cards.map(entry => entry.stars) == [2, 0, 0, 0, 0, 0]
  win_with(edit state, 100)
  expect state.stars() == 1 and state.cards.map(entry => entry.stars) == [2, 0, 0, 0, 0, 0]
}

test "winning the last card leads back to the menu" {
  var state = App.new()
  state.choose(-1)
  win_with(edit state, 100)
  state.go_on()
  expect state.mode is :choosing and state.cards.map(entry => entry.stars) == [0, 0, 0, 0, 0, 1]
}

test "so does winning the sixth, even with a card of my own behind it" {
  var state = App.new([Entry.new(deck.levels[0])])
  state.choose(-1)
  win_with(edit state, 100)
  state.go_on()
  expect state.mode is :choosing and state.level_index == 5
}

test "neither a move nor the pause key starts a round behind the menu" {
  var state = App.new()
  state.make_move(:spin(:faster))
  state.toggle_pause()
  state.advance()
  expect state.mode is :choosing and state.game.scene.frame == 0 and state.game.dial == 2
}

test "another card can only be chosen from the menu" {
  var state = App.new()
  state.start_round()
  state.choose(1)
  expect state.level_index == 0
}
