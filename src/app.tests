import ./samples { layout_with }

// Swaps in a round whose one seed is beside the nest, and wins it.
fn App.win_with(edit self, twists: Size) {
  @start_round()
  @game = Round.new(layout_with(["@o", "=="]), 2, twists)
  @make_move(:steer(:stop))
  @advance()
}

test "a worse win doesn't replace a better one" {
  var state = App.new()
  state.win_with(4000)
  expect state.best_stars == [2, 0, 0, 0, 0, 0]
  state.win_with(100)
  expect state.stars() == 1 and state.best_stars == [2, 0, 0, 0, 0, 0]
}

test "winning the last card leads back to the menu" {
  var state = App.new()
  state.choose(-1)
  state.win_with(100)
  state.go_on()
  expect state.mode is :choosing and state.best_stars == [0, 0, 0, 0, 0, 1]
}

test "neither a move nor the pause key starts a round behind the menu" {
  var state = App.new()
  state.make_move(:spin(:faster))
  state.toggle_pause()
  state.advance()
  expect state.mode is :choosing and state.game.scene.frame == 0 and state.game.dial == 2
}
