import ./grid { Cell }
import ./samples { gap_game, watched_path }

// Plays a round of The Gap, standing still for this many frames and then walking right.
fn cross(edit state: App, after_frames: Int = 0) {
  state.start_round()
  state.make_move(:steer(:stop))
  for _ in 0..after_frames { state.advance() }
  state.make_move(:steer(:head(:right)))
  while state.round.outcome() is none { state.advance() }
}

fn all_stars(state: App) -> List<Stars> { state.entries.map(entry => entry.stars()) }

test "a worse win doesn't replace a better one, and nor does an equal one or a loss" {
  var state = gap_game()
  cross(edit state)
  expect (state.round.eye.frame, state.round.twists) == (34, 688)
  best = copy state.entries[6].best
  (wait, frame, twists, stars) =
    each((10, 44, 508, 2), (16, 50, 400, 2), (1, 34, 688, 3), (50, 73, 0, 0))
  cross(edit state, wait)
  expect (state.round.eye.frame, state.round.twists, state.stars()) == (frame, twists, stars)
  expect state.entries[6].best == best and all_stars(state) == [0, 0, 0, 0, 0, 0, 3]
}

test "a better win replaces a worse one" {
  var state = gap_game()
  cross(edit state, 10)
  expect state.entries[6].best?.twists == 508 and all_stars(state) == [0, 0, 0, 0, 0, 0, 2]
  cross(edit state)
  expect state.entries[6].best?.twists == 688 and all_stars(state) == [0, 0, 0, 0, 0, 0, 3]
}

test "winning the sixth card or my last leads back to the menu" {
  var state = each(App.new(), gap_game())
  state.entries[5] = gap_game().entries[6]
  state.chosen = each(5..state.entries.size)
  index = copy state.chosen
  cross(edit state)
  state.go_on()
  expect state.mode is :choosing and state.chosen == index
  expect all_stars(state)
    == List.filled_by(state.entries.size, at => if at == index { 3 } else { 0 })
}

type Event = move(Move) | frames(FewFrames) | pause_key | interruption
type FewFrames = Int where 1 <= it <= 8

// Returns the round as it was after each frame that was played.
fn undergo(edit state: App, event: Event) -> List<Round> {
  var flown = List<Round>()
  match event {
    :move(move) => state.make_move(move)
    :frames(count) => for _ in 0..count {
      before = copy state.round.eye.frame
      state.advance()
      if state.round.eye.frame > before { flown.push(state.round) }
    }
    :pause_key => state.toggle_pause()
    :interruption => state.pause()
  }

  flown
}

test "a flight replays frame for frame, whatever pauses were taken" (
  choice: u8,
  events: List<Event>,
) {
  var state = gap_game(), flown = List<Round>()
  state.choose(Int(choice))
  state.start_round()
  for event in events { flown.append(undergo(edit state, event)) }

  :player(flight, _) = state.pilot else panic("it's watching")
  var replayed = state.card().start()
  for round in flown {
    flight.play_frame(edit replayed)
    expect replayed == round
  }
}

type RaceEvent = play(Event) | walk_right | long_wait | ghost_key | retry

fn undergo_in_race(edit state: App, event: RaceEvent) {
  match event {
    :play(ordinary) => _ = undergo(edit state, ordinary)
    :walk_right => state.make_move(:steer(:head(:right)))
    :long_wait => for _ in 0..20 { state.advance() }
    :ghost_key => state.toggle_ghost()
    :retry => state.start_over()
  }
}

test "the ghost is where W has the bird, and my round goes as it does without one" (
  head_start: FewFrames,
  events: List<RaceEvent>,
) {
  var racing = gap_game(), alone = gap_game(), is_on = false
  cross(edit racing, 2 * head_start)
  cross(edit alone, 2 * head_start)
  var path = List<Cell>()
  for event in [RaceEvent.retry] + events {
    undergo_in_race(edit racing, event)
    undergo_in_race(edit alone, event)
    alone.pilot = alone.pilot.without_ghost()
    if event is :retry { path = watched_path(racing) }
    if event is :ghost_key { is_on = not is_on }
    expect racing.ghost_in_sight().map(ghost => ghost.cell())
      == if is_on { path.get(racing.round.eye.frame) } else { none }
    expect App { ..racing, pilot: racing.pilot.without_ghost(), wants_ghost: false } == alone
  }
}

test "the ghost can't be turned on from the menu" {
  var state = gap_game()
  cross(edit state)
  state.start_round()
  state.open_menu()
  state.toggle_ghost()
  state.start_round()
  expect state.has_ghost() and state.ghost_in_sight() is none
}

test "neither a move nor the pause key starts a round behind the menu" {
  var state = App.new()
  state.make_move(:spin(:faster))
  state.toggle_pause()
  state.advance()
  expect state.mode is :choosing and state.round.eye.frame == 0 and state.round.dial == 2
}

test "another card can only be chosen from the menu" {
  var state = App.new()
  state.start_round()
  state.choose(1)
  expect state.chosen == 0
}
