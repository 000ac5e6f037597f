// A walkthrough for each card, to show that it can be won without exact timing.
import ./bird { Command }
import ./entries { stars_for_win }
import ./eye { Spin }
import ./keyboard { down_arrow, left_arrow, right_arrow }
import ./onlooker { watch_card }
import ./round { Move, Round }

// `go` heads for a cell, and flaps whenever the bird is below it.
type Step = spin(Spin) | go(Int, Int)

// The player stops to think for this many frames before each change of spin.
type Pause = Int where 0 <= it < 24

// A round, and the keys that would play it, as they're typed before each frame.
data Recording { round: Round, keys: List<Text> = [], typed: Text = "" }

fn Recording.make_move(edit self, move: Move) {
  @typed.add(key_for(move))
  @round.make_move(move)
}

table key_for(move: Move) -> Str {
  :steer(:head(:left))  => left_arrow
  :steer(:head(:right)) => right_arrow
  :steer(:stop)         => down_arrow
  :steer(:flap)         => " "
  :spin(:slower)        => "z"
  :spin(:faster)        => "x"
}

fn Recording.advance(edit self) {
  @keys.push(replace(edit @typed, ""))
  @round.advance()
}

fn follow(card: Card, steps: [Step], pause: Pause) -> Recording {
  var played = Recording { round: card.start() }
  for step in steps {
    match step {
      :spin(spin) => {
        played.make_move(:steer(:stop))
        for _ in 0..pause { played.advance() }
        played.set_spin(spin)
      }
      :go(x, y) => played.go_to(x, y)
    }
  }

  played
}

fn Recording.set_spin(edit self, spin: Spin) {
  while @round.eye.spin() != spin and @round.outcome() is none {
    if @round.dial != spin {
      @make_move(:spin(if @round.dial < spin { :faster } else { :slower }))
    }

    @advance()
  }
}

fn Recording.go_to(edit self, x: Int, y: Int) {
  while @round.outcome() is none {
    here = copy @round.bird.cell()
    if here.x == x and here.y == y { return }
    steering: Command = if here.x < x {
      :head(:right)
    } else if here.x > x {
      :head(:left)
    } else {
      :stop
    }

    @make_move(:steer(steering))
    if here.y > y and not @round.bird.is_rising() { @make_move(:steer(:flap)) }
    @advance()
  }
}

// Without pauses, it has to earn all the stars.
test "every card can be won with a third of its string to spare, whenever the player moves" {
  card = cards[each(0..cards.size)]
  steps = walkthrough(card)
  expect stars_for_win(follow(card, steps, 0).round.twists, card.twists) == 3
  for pause in 0..24 {
    round = follow(card, steps, pause).round
    expect (pause, round.seeds, round.last_setback) == (pause, [], none)
    expect round.twists * 3 >= card.twists
  }
}

test "every card can be won from the keyboard, and is in full sight all the way" {
  index = each(0..cards.size)
  played = follow(cards[index], walkthrough(cards[index]), 0)
  var watcher = watch_card(index), screen = ""
  for keys in played.keys { screen = watcher.press(keys) }
  expect screen.contains("★★★  Every seed is gathered.") and not screen.contains("○")
  expect screen.contains("The bird is free!") == (index == cards.size - 1)
  expect watcher.player.state.round.twists == played.round.twists
  expect watcher.player.state.entries[index].best?.twists == played.round.twists
  expect watcher.player.press("m").contains("{cards[index].name.pad_end(21)} ★★★")
}

test "each of the six shows its flight just as it was flown" {
  index = each(0..cards.size)
  var player = keyboard.at_card(index), flown = List<Round>()
  for keys in follow(cards[index], walkthrough(cards[index]), 0).keys {
    _ = player.press(keys, 1)
    flown.push(player.state.round)
  }

  _ = player.press("mw")
  for round in flown {
    expect player.press("", 1).contains("Watching") and player.state.round == round
  }

  expect player.press(keyboard.enter).contains("{cards[index].name.pad_end(21)} ★★★")
}

fn route_without_spins(card: Card) -> List<Step> {
  walkthrough(card).filter(step => step is :go(_, _))
}

test "on the first two cards, the route needs a change of spin" {
  card = cards[each(0, 1)]
  expect follow(card, route_without_spins(card), 0).round.outcome() != :won
}

test "on the other cards, no one spin will do for the route" {
  card = cards[each(2..cards.size)]
  for spin in 2..=16 by 2 {
    steps = [Step.spin(spin)] + route_without_spins(card)
    expect (spin, follow(card, steps, 0).round.outcome()) != (spin, :won)
  }
}

// A card that's added to the deck fails the tests until it has one.
fn walkthrough(card: Card) -> List<Step> {
  match card.name {
    "The Passing Twig" => [
      :spin(12),
      :go(35, 12),
      :go(37, 12),
      :go(37, 8),
      :go(33, 8),
      :go(33, 5),
      :go(19, 5),
      :go(19, 2),
      :go(19, 5),
      :go(2, 5),
    ]
    "The Sliding Bars" => [
      :spin(2),
      :go(11, 14),
      :go(11, 10),
      :go(14, 10),
      :go(14, 6),
      :go(17, 14),
      :go(23, 14),
      :go(21, 14),
      :go(21, 10),
      :go(22, 10),
      :go(21, 6),
      :go(31, 6),
      :go(36, 10),
    ]
    "Bridge and Bars" => [
      :spin(10),
      :go(31, 14),
      :spin(2),
      :go(36, 14),
      :go(34, 14),
      :go(34, 11),
      :go(36, 11),
      :go(36, 8),
      :go(34, 8),
      :go(36, 8),
      :go(36, 5),
      :go(31, 5),
      :spin(12),
      :go(6, 5),
      :spin(2),
      :go(1, 5),
    ]
    "The Updraft" => [
      :spin(2),
      :go(6, 2),
      :go(1, 5),
      :go(4, 5),
      :go(8, 5),
      :spin(12),
      :go(34, 5),
      :go(36, 15),
      :spin(2),
      :go(26, 13),
      :go(17, 13),
      :go(16, 15),
    ]
    "The Pinwheel" => [
      :spin(14),
      :go(19, 9),
      :spin(2),
      :go(27, 9),
      :go(18, 9),
      :spin(10),
      :go(19, 4),
      :go(21, 3),
      :go(27, 1),
      :go(33, 3),
      :go(36, 9),
    ]
    "The Afterimage Cage" => [
      :spin(10),
      :go(23, 14),
      :go(13, 14),
      :go(12, 10),
      :go(10, 10),
      :go(12, 10),
      :go(12, 6),
      :go(14, 6),
      :spin(2),
      :go(18, 6),
      :go(19, 6),
      :go(19, 3),
      :go(24, 6),
      :go(27, 10),
      :go(29, 10),
      :spin(10),
      :go(31, 14),
      :spin(2),
      :go(34, 4),
      :go(37, 4),
    ]
    else => panic("{card.name} has no walkthrough")
  }
}
