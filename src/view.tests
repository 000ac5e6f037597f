import ./keyboard { at_card, at_menu, down_arrow, enter, escape, every_key, right_arrow, up_arrow }
import ./main { screens_shown }

test "the toy waits for the first move" {
  var player = at_card(0)
  first = player.screen()
  expect first.contains("1. The Passing Twig") and first.contains("Spin faster with X")
  expect player.press("", 20) == first
  expect player.press(down_arrow, 3) != first and player.state.round.eye.frame == 3
}

test "X speeds the card up until the twigs make a bridge, and Z slows it" {
  var player = at_card(0)
  expect player.press("xX+=").contains("Spin ▮▮·············· 2→10")
  screen = player.press("", 12)
  expect screen.contains("Spin ▮▮▮▮▮▮▮▮▮▮······ 10 ") and screen.contains("▓▓".repeat(26))
  expect not player.press("z", 10).contains("▓▓".repeat(26))
}

test "the gauges show flaps, seeds and string" {
  var player = at_card(0)
  expect player.screen().contains("String §§§§§§§§§§§§§§§§§§ 120s")
  expect player.press(" ", 1).contains("Flaps ▲▲·")
  _ = player.press("xxxx", 12)
  expect player.press(right_arrow, 30).contains("Seeds ●○○○○○○○")
}

test "the string's gauge turns red for its last ten seconds" {
  (frames_left, time, is_red) = each((101, "11s", false), (100, "10s", true), (1, " 1s", true))
  var player = at_card(0)
  _ = player.press(down_arrow)
  while player.state.round.frames_left() > frames_left { player.state.advance() }
  runs = player.render().runs().flat_map(row => row)
  for part in ["§", time] {
    run = runs.first_where(found => found.text.contains(part)) else panic("no {part}")
    expect (run.style.color == :red) == is_red
  }
}

test "a fall is explained for a little while" {
  var player = at_card(0)
  _ = player.press(right_arrow)
  for _ in 0..100 {
    if player.press("", 1).contains("You fell off the card") { break }
  }

  expect player.press("", 24).contains("You fell off the card")
  expect player.press("", 1).contains("Spin faster with X")
}

test "P pauses the game, with the card still in sight" {
  var player = at_card(0)
  _ = player.press("x", 5)
  paused = player.press("p")
  expect paused.contains("Paused") and paused.contains("◆►") and player.press("", 20) == paused
  expect not player.press("p", 1).contains("Paused") and player.state.round.eye.frame == 6
}

test "P before the first move pauses, and the toy still waits for that move afterward" {
  var player = at_menu()
  first = player.press("{down_arrow}{enter}")
  expect first.contains("2. The Sliding Bars") and first.contains(" 25s")
  paused = player.press("p", 40)
  expect paused.contains("Paused") and paused.contains(" 25s")
  expect player.press("p", 40) == first
  expect not player.press("pz", 3).contains("Paused") and player.state.round.eye.frame == 3
}

test "the round ends when the string has unwound, and R or Enter winds it up again" {
  var player = at_card(0)
  first = player.screen()
  last = player.press("xxxxxxx", 510)
  expect last.contains("The string has unwound") and last.contains("──────────────────   0s")
  expect player.press("z ", 5) == last
  expect player.press(each("r", "\r"), 5) == first
}

test "a terminal that's too small for the whole card pauses the game" {
  var player = at_card(0)
  _ = player.press("x", 5)
  player.resize(each((77, 24), (78, 23)))
  expect player.press("x", 20).contains("at least 78 by 24")
  player.resize((78, 24))
  expect player.press("", 20).contains("Paused") and player.state.round.eye.frame == 5
  expect player.state.round.dial == 4
}

test "a frame that falls due before a shrunken terminal is redrawn isn't played" {
  var player = at_card(0)
  _ = player.press("x", 5)
  player.resize((78, 23))
  player.session.advance(frame_time)
  expect player.screen().contains("at least 78 by 24") and player.state.round.eye.frame == 5
}

test "shrinking the terminal pauses the game" with main {
  run_as_written()
  Stdin.after(1s, "\rx")
  for (time, rows) in [(2s, 23), (3s, 24)] {
    Terminal.after(time, 80, rows)
    Signals.after(time, :winch)
  }

  Stdin.after(4s, "q")
  expect main.main() == 0
  shown = screens_shown().join("\n")
  expect shown.contains("at least 78 by 24") and shown.contains("Paused")
}

test "a terminal of any size can be drawn on, and Q quits" (columns: u8, rows: u8) {
  var player = at_card(0)
  player.resize((Int(columns), Int(rows)))
  _ = player.press("xq", 1)
  expect player.session.has_quit()
}

test "the first card can be won from the keyboard, which earns stars and leads to the second" {
  var player = at_card(0)
  for (keys, frames) in keyboard.first_card_win { _ = player.press(keys, frames) }
  expect player.screen().contains("★★★  Every seed is gathered.")
  expect player.press(enter).contains("2. The Sliding Bars")
  expect player.press("m").contains("1. The Passing Twig      ★★★")
}

test "a key's other forms do the same as the one that's named on the screen" {
  (named, other) =
    each((" ", up_arrow), ("z", "Z"), ("z", "-"), ("p", "P"), ("r", "R"), ("m", "M"), ("p", escape))

  screens = [named, other, ""].map(keys => {
    var player = at_card(0)
    _ = player.press("x", 5)
    player.press(keys, 1)
  })

  expect screens[0] == screens[1] and screens[0] != screens[2]
}

test "Enter does nothing in the middle of a round" {
  var player = at_card(0)
  expect player.press("x", 5) == player.press(enter)
}

test "no keys, even in a burst, keep the game from being drawn" (bursts: List<(u8, u8)>) {
  var player = at_menu()
  for (first, second) in bursts.first_items(20) {
    keys = every_key[first % every_key.size] + every_key[second % every_key.size]
    expect player.press(keys, 1).contains("Q quit")
  }
}

// What may happen to the game. A stall is a machine that's too busy for a minute.
type Event =
  | move
  | pause_key
  | retry
  | menu_key
  | escape_key
  | enter_key
  | beat
  | stall
  | suspend
  | long_freeze
  | shrink
  | grow

// When the toy turns, as README.md and NOTES.md have it.
data Model {
  is_in_menu: Bool = false,
  has_moved: Bool = false,
  is_paused: Bool = false,
  frames: Int = 0,
  is_too_small: Bool = false,
}

fn Model.follow(edit self, event: Event) {
  is_running = @has_moved and not @is_paused and not @is_in_menu
  match event {
    :shrink => @is_too_small = true
    :grow => @is_too_small = false
    :beat | :stall if is_running and @is_too_small => @is_paused = true
    :beat | :stall if is_running => @frames += 1
    :suspend | :long_freeze if is_running => @is_paused = true
    _ if @is_too_small => {}
    :enter_key if @is_in_menu => self = Model {}
    _ if @is_in_menu => {}
    :move => (@has_moved, @is_paused) = (true, false)
    :pause_key => @is_paused = not @is_paused
    :retry => self = Model {}
    :escape_key if @has_moved => @is_paused = true
    :menu_key | :escape_key => @is_in_menu = true
    :enter_key | :beat | :stall | :suspend | :long_freeze => {}
  }
}

fn undergo(edit player: keyboard.Player, event: Event) {
  match event {
    :move => player.session.send_keys(down_arrow)
    :pause_key => player.session.send_keys("p")
    :retry => player.session.send_keys("r")
    :menu_key => player.session.send_keys("m")
    :escape_key => player.session.send_keys(escape)
    :enter_key => player.session.send_keys(enter)
    :beat => player.session.advance(100ms)
    :stall => player.session.advance(1m)
    :suspend => player.suspend()
    :long_freeze => player.lag.long_freezes += 1
    :shrink => player.resize((78, 23))
    :grow => player.resize((78, 24))
  }
}

fn check_against_model(events: [Event]) {
  var player = at_card(0), model = Model {}
  for event in events {
    undergo(edit player, event)
    model.follow(event)
    screen = player.screen()
    expect player.state.round.eye.frame == model.frames
    expect screen.contains("Paused")
      == (model.is_paused and not model.is_in_menu and not model.is_too_small)
    expect screen.contains("Enter play") == (model.is_in_menu and not model.is_too_small)
    if not model.is_in_menu {
      card = player.state.card()
      expect player.state.round.twists == card.twists - model.frames * (8 + card.spin)
    }
  }
}

test "the string only unwinds after a move, unpaused and in sight" (events: List<Event>) {
  check_against_model(events.first_items(40))
}

test "the model agrees on any three events, before or after the first move" {
  set_time_limit(120s)
  first = each(Event.move, Event.beat)
  for second in Event.all {
    for third in Event.all {
      for fourth in Event.all { check_against_model([first, second, third, fourth, :beat]) }
    }
  }
}

test "there are ten frames a second, however fast keys are pressed" {
  var player = at_card(0)
  for _ in 0..100 {
    _ = player.press(down_arrow)
    player.session.advance(10ms)
  }

  _ = player.screen()
  expect player.state.round.eye.frame == 10
}
