// A walkthrough for each card, to show that it can be won without exact timing.
import ./app
import ./bird { Command }

// `go` heads for a cell, and flaps whenever the bird is below it.
type Step = spin(Spin) | go(Int, Int)

// The player stops to think for this many frames before each change of spin.
type Pause = Int where 0 <= it < 24

fn follow(level: Level, steps: [Step], pause: Pause) -> Round {
  var game = level.start()
  for step in steps {
    match step {
      :spin(spin) => {
        game.command(:stop)
        for _ in 0..pause { game.advance() }
        set_spin(edit game, spin)
      }
      :go(x, y) => go_to(edit game, x, y)
    }
  }

  game
}

fn set_spin(edit game: Round, spin: Spin) {
  while game.scene.spin() != spin and game.outcome() is none {
    if game.dial != spin {
      game.turn_dial(if game.dial < spin { :faster } else { :slower })
    }

    game.advance()
  }
}

fn go_to(edit game: Round, x: Int, y: Int) {
  while game.outcome() is none {
    here = copy game.flier.cell()
    if here.x == x and here.y == y { return }
    steering: Command = if here.x < x {
      :head(:right)
    } else if here.x > x {
      :head(:left)
    } else {
      :stop
    }

    game.command(steering)
    if here.y > y and not game.flier.is_rising() { game.command(:flap) }
    game.advance()
  }
}

// The walkthrough has to win with a third of the string to spare, whenever the player moves.
// Without pauses, it has to earn all the stars.
fn check_can_be_won(level: Level, steps: [Step]) {
  expect app.stars_for_win(follow(level, steps, 0).twists, level.twists) == 3
  for pause in 0..24 {
    game = follow(level, steps, pause)
    expect (pause, game.seeds, game.last_setback) == (pause, [], none)
    expect game.twists * 3 >= level.twists
  }
}

// The same route must not win if the player picks one spin and leaves it there.
fn check_needs_changes_of_spin(level: Level, steps: [Step]) {
  route = steps.filter(step => step is :go(_, _))
  for spin in 2..=16 by 2 {
    expect (spin, follow(level, [Step.spin(spin)] + route, 0).outcome()) != (spin, :won)
  }
}

test "The Passing Twig has a winning route, which needs a change of spin" {
  route: List<Step> = [
    :go(35, 12),
    :go(37, 12),
    :go(37, 8),
    :go(33, 8),
    :go(33, 5),
    :go(19, 5),
    :go(19, 2),
    :go(19, 5),
    :go(2, 5),
  ]

  check_can_be_won(passing_twig, [Step.spin(12)] + route)
  expect follow(passing_twig, route, 0).outcome() != :won
}

test "The Sliding Bars has a winning route, which needs a change of spin" {
  route: List<Step> = [
    :go(11, 14),
    :go(11, 10),
    :go(14, 10),
    :go(14, 6),
    :go(17, 14),
    :go(23, 14),
    :go(21, 14),
    :go(21, 10),
    :go(22, 10),
    :go(21, 6),
    :go(31, 6),
    :go(36, 10),
  ]

  check_can_be_won(sliding_bars, [Step.spin(2)] + route)
  expect follow(sliding_bars, route, 0).outcome() != :won
}

test "Bridge and Bars has a winning route, which no one spin will do for" {
  steps: List<Step> = [
    :spin(10),
    :go(31, 14),
    :spin(2),
    :go(36, 14),
    :go(34, 14),
    :go(34, 11),
    :go(36, 11),
    :go(36, 8),
    :go(34, 8),
    :go(36, 8),
    :go(36, 5),
    :go(31, 5),
    :spin(12),
    :go(6, 5),
    :spin(2),
    :go(1, 5),
  ]

  check_can_be_won(bridge_and_bars, steps)
  check_needs_changes_of_spin(bridge_and_bars, steps)
}

test "The Updraft has a winning route, which no one spin will do for" {
  steps: List<Step> = [
    :spin(2),
    :go(6, 2),
    :go(1, 5),
    :go(4, 5),
    :go(8, 5),
    :spin(12),
    :go(34, 5),
    :go(36, 15),
    :spin(2),
    :go(26, 13),
    :go(17, 13),
    :go(16, 15),
  ]

  check_can_be_won(updraft, steps)
  check_needs_changes_of_spin(updraft, steps)
}

test "The Pinwheel has a winning route, which no one spin will do for" {
  steps: List<Step> = [
    :spin(14),
    :go(19, 9),
    :spin(2),
    :go(27, 9),
    :go(18, 9),
    :spin(10),
    :go(19, 4),
    :go(21, 3),
    :go(27, 1),
    :go(33, 3),
    :go(36, 9),
  ]

  check_can_be_won(pinwheel, steps)
  check_needs_changes_of_spin(pinwheel, steps)
}

test "The Afterimage Cage has a winning route, which no one spin will do for" {
  steps: List<Step> = [
    :spin(10),
    :go(23, 14),
    :go(13, 14),
    :go(12, 10),
    :go(10, 10),
    :go(12, 10),
    :go(12, 6),
    :go(14, 6),
    :spin(2),
    :go(18, 6),
    :go(19, 6),
    :go(19, 3),
    :go(24, 6),
    :go(27, 10),
    :go(29, 10),
    :spin(10),
    :go(31, 14),
    :spin(2),
    :go(34, 4),
    :go(37, 4),
  ]

  check_can_be_won(afterimage_cage, steps)
  check_needs_changes_of_spin(afterimage_cage, steps)
}
