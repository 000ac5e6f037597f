// An Onlooker checks the whole card at every frame, so these tests only have to bring up each thing
// that might get in its way.
import ./deck
import ./keyboard { down_arrow, left_arrow, right_arrow, up_arrow }
import ./onlooker { Onlooker, watch_card }
import ./samples { gap_game, watched_path }

test "every card is in full sight at every spin, and nothing on it vanishes unwarned" {
  index = each(0..deck.cards.size)
  var watcher = watch_card(index, (78, 24))
  expect watcher.press("xxxxxxx", 20).contains(" 16 ")
  expect watcher.press("zzzzzzz", 24).contains("Spin ▮▮·")
  expect watcher.press("xxxxxxx", 18).contains(" 16 ")
}

test "every card is in full sight while it waits, is paused, and runs out of string" {
  index = each(0..deck.cards.size)
  var watcher = watch_card(index, each((78, 24), (131, 45)))
  expect watcher.press("").contains(deck.cards[index].hint)
  expect watcher.press("p").contains("Paused")
  expect watcher.press("x").contains(deck.cards[index].hint)
  expect watcher.press("p").contains("Paused")
  _ = watcher.press("p")
  while watcher.player.state.round.frames_left() > 3 { watcher.look_away(1) }
  expect watcher.press("", 3).contains("The string has unwound")
}

test "the card is in full sight when the bird has fallen" {
  var watcher = watch_card(0)
  _ = watcher.press(right_arrow)
  while watcher.player.state.round.last_setback is none { watcher.look_away(1) }
  expect watcher.press("").contains("You fell off the card")
}

test "the card is in full sight when a rising twig, smeared into a pillar, has caged the bird" {
  var watcher = watch_card(3)
  _ = watcher.press("zzzz{right_arrow}", 10)
  expect watcher.press("{down_arrow}xxxxxxx", 12).contains("You were caged")
}

test "the card is in full sight when a save has failed, and while its flight is watched" {
  var onlooker = Onlooker { player: keyboard.in_round(gap_game()) }
  _ = onlooker.press(right_arrow, 34)
  onlooker.player.state.finish_saving("the disk is full")
  expect onlooker.press("").contains("The flight couldn't be saved: the disk is full.")

  _ = onlooker.player.press("mw")
  var watcher = Onlooker { player: onlooker.player }
  last = watcher.press("", 34)
  expect last.contains("Watching") and last.contains("Every seed is gathered.")
}

// Notes where W has the bird at each frame, and then opens the card with the ghost on.
fn race_flight(take player: keyboard.Player) -> Onlooker {
  _ = player.press("mw")
  path = watched_path(player.state)
  _ = player.press("m{keyboard.enter}g")
  Onlooker { player, ghost_path: path }
}

test "the card is in full sight while a ghost flaps, turns and gathers its seeds" {
  var player = keyboard.at_card(0)
  for (keys, frames) in keyboard.first_card_win { _ = player.press(keys, frames) }
  var racer = race_flight(player)
  expect racer.press(down_arrow, racer.ghost_path.size).contains("Seeds ○○○○○○○○")
}

test "a ghost that slipped past a bar doesn't hide the wall that my faster spin makes of it" {
  barred = samples.gap_card
    .replace("spin 10", "spin 2")
    .replace("garden left 2 6", "cage left 1 8")
    .replace("<<<<<<<<<<", "==========")
    .replace("@............", "@.........<<<")
  var player = keyboard.at_menu(gap_game(file: barred))
  _ = player.press(keyboard.enter + right_arrow, 50)
  var racer = race_flight(player)
  _ = racer.press("xxxxxxx")
  screens = List.filled_by(racer.ghost_path.size, _ => racer.press(""))
  expect screens.any(screen => screen.contains("◇║"))
}

table Key | typed: Text {
  left    | left_arrow
  right   | right_arrow
  flap    | up_arrow
  stop    | down_arrow
  slower  | "z"
  faster  | "x"
  pause   | "p"
}

test "whatever keys are pressed, the whole card is in sight" (
  choice: u8,
  spare_columns: u8,
  spare_rows: u8,
  keys: List<Key>,
) {
  terminal = (78 + Int(spare_columns) % 8, 24 + Int(spare_rows) % 8)
  var watcher = watch_card(Int(choice) % deck.cards.size, terminal)
  for key in keys.first_items(12) { _ = watcher.press(key.typed, 3) }
}
