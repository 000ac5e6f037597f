// What the menu shows, and how a card is chosen from it.
import server/scenarios
import ./keyboard { at_menu, down_arrow, enter, up_arrow }
import ./samples { gap_game }
import ./sittings { flight_files, sit_down, with_gap_card, write_copies }

test "the toy on the menu shows the bird, then the cage, then both" {
  (frames, has_bird, has_cage) = each((0, true, false), (10, false, true), (50, true, true))
  var player = at_menu()
  screen = player.press("", frames)
  expect screen.contains("(o>") == has_bird and screen.contains("╘═╧") == has_cage
}

test "the menu goes round the cards, and Enter starts the chosen one" {
  var player = at_menu()
  expect player.screen().contains("1. The Passing Twig      ☆☆☆")
  expect player.press("{up_arrow}{down_arrow}{up_arrow}{enter}")
    .contains("One spin keeps the bridge")
  expect player.press("m").contains("Enter play")
}

test "Space starts a card too" {
  var player = at_menu()
  expect player.press(" ").contains("Spin faster with X") and player.state.mode is :ready
}

// How each of the list's six lines begins: with its arrow, if it has one, and its card's number.
fn list_margin(screen: Str) -> List<Text> {
  screen.lines()[16..22].map(line => line.cut('.').0.words().list().join(" "))
}

test "the list has an arrow at an end that has more cards beyond it" {
  var player = at_menu(gap_game()), without_mine = at_menu()
  expect list_margin(player.screen()) == ["↑ 2", "3", "4", "5", "6", "7"]
  expect list_margin(player.press(down_arrow)) == ["1", "2", "3", "4", "5", "↓ 6"]
  expect list_margin(without_mine.press(each("", up_arrow))) == ["1", "2", "3", "4", "5", "6"]
}

test "a card of my own is a draft until it's won, and then Enter leads to the menu" with scenarios {
  with_gap_card(() => {
    var sitting = sit_down()
    expect sitting.choice() == "7. The Gap draft" and sitting.choice("w") == "7. The Gap draft"
    expect sitting.choice(up_arrow) == "6. The Afterimage Cage ☆☆☆"
    _ = sitting.press(down_arrow)
    expect sitting.cross().contains("★★★  Every seed is gathered.")
    expect sitting.choice(enter) == "7. The Gap ★★★"
  })
}

test "the menu scrolls through 50 cards of my own, and Enter after a win opens the next"
    with scenarios {
  with_gap_card(() => {
    var sitting = sit_down(write_copies(50))
    for number in 8..=56 {
      expect sitting.choice(down_arrow) == "{number}. The Gap draft"
    }

    expect sitting.choice(down_arrow) == "1. The Passing Twig ☆☆☆"
    expect sitting.choice(down_arrow.repeat(6)) == "7. The Gap draft"
    expect sitting.cross().contains("Press Enter for the next card.")
    expect sitting.press(enter).starts_with(" 8. The Gap")
    expect sitting.choice("m") == "8. The Gap draft"
    expect flight_files() == ["7.card.flight"]
  })
}
