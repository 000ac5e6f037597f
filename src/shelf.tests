// Loading and saving the flights of my own cards, with the real main on a simulated disk.
import codec
import random
import sim
import server/scenarios {
  main_host, read_file, read_file_bytes, remove_file, set_disk_fault, wait, write_file,
}
import ./keyboard { down_arrow, enter, left_arrow, right_arrow }
import ./samples { gap_card, gap_card_with, quick_flight, slow_flight }
import ./sittings {
  after_saving, flight_file, flight_files, not_saved, saved_flight, sit_down, with_gap_card,
}

with scenarios

// What the menu says of The Gap when the game is next started.
fn rating_at_next_start(card_path: Str = "gap.card") -> Text {
  var sitting = sit_down(card_path)
  rating = sitting.choice().trim_prefix("7. The Gap ")
  _ = sitting.press("q")
  expect sitting.process.exit_code() == 0
  rating
}

// The Gap with its seed on the other side of the nest. Neither drawing's flights win the other.
const redrawn_card = gap_card_with(19, "o.@".pad_end(38, '.'))

const no_card_notice = "{not_saved}: the card's file can't be read as a card."

// What may be wrong with a card's file while it's being edited.
type Upset = typo | renamed | emptied | folder | unreadable

fn upset_card(upset: Upset) {
  contents = read_file("gap.card") else panic("there's no card")
  match upset {
    :typo => write_file("gap.card", contents.replace("card\n.", "card\n"))
    :renamed => main_host().run_function(() => io.rename("gap.card", "gap.old"))
    :emptied => write_file("gap.card", "")
    :folder => {
      remove_file("gap.card")
      write_file("gap.card/inside", "")
    }
    :unreadable => main_host().run_function(() => file_details.chmod("gap.card", 0o200))
  }
}

fn put_card(contents: Str) {
  main_host().run_function(() => io.remove_tree("gap.card"))
  write_file("gap.card", contents)
}

// Loading

test "a card and its flight can be given to a friend" {
  with_gap_card(() => {
    _ = after_saving()
    expect flight_files() == [flight_file] and read_file("gap.card") == gap_card
    write_file("friend/gift.card", gap_card)
    write_file("friend/gift.card.flight", saved_flight())
    expect rating_at_next_start("friend/gift.card") == "★★★"
  })
}

test "the quick flight is saved as the same 14 bytes as ever, and those load" {
  known = codec.from_hex("8134076161c177bdc1aa79c00655") else panic("it isn't hex")
  with_gap_card(() => {
    write_file("old.card", gap_card)
    write_file("old.card.flight", known)
    expect rating_at_next_start("old.card") == "★★★"
    _ = after_saving()
    expect saved_flight() == known
  })
}

test "a saved flight is judged by the card as it's now drawn" {
  with_gap_card(() => {
    _ = after_saving()
    flight = saved_flight()
    for (contents, rating) in [
      (gap_card_with(3, "spin 2"), "draft"),
      (gap_card_with(4, "string 594"), "draft"),
      (gap_card_with(4, "string 595"), "★☆☆"),
      (gap_card.replace("o..........", "..........o"), "★★☆"),
      (gap_card, "★★★"),
    ] {
      write_file("gap.card", contents)
      expect rating_at_next_start() == rating and saved_flight() == flight
    }
  })
}

test "a damaged or losing flight is no error, and stays until I win" {
  var rng = random.new(7)
  useless: List<u8> = each(
    [],
    List.filled_by(300, _ => u8(rng.below(256))),
    bytes.encode(Flight { moves: [[:steer(:stop)]] }),
  )
  with_gap_card(() => {
    write_file(flight_file, useless)
    var sitting = sit_down()
    expect sitting.choice("w") == "7. The Gap draft"
    expect sitting.press(enter + down_arrow, 8s).contains("The string has unwound")
    expect saved_flight() == useless
    _ = sitting.press("m")
    _ = sitting.cross()
    expect rating_at_next_start() == "★★★"
  })
}

test "an empty or cut-off flight doesn't count, even where a bird could win without a move" {
  whole = bytes.encode(Flight { moves: [[:steer(:stop)]] })
  size = each(0..=whole.size)
  with_gap_card(() => {
    write_file("gap.card", gap_card_with(19, "@o".pad_end(38, '.')))
    write_file(flight_file, whole[..size])
    expect rating_at_next_start() == if size == whole.size { "★★★" } else { "draft" }
  })
}

// Which wins are saved

test "a slower or an equal win leaves the saved flight as it was" {
  (frames, stars) = each((10, "★★☆"), (1, "★★★"))
  with_gap_card(() => {
    var sitting = after_saving()
    before = saved_flight()
    screen = sitting.cross(frames)
    expect screen.contains("{stars}  Every seed") and not screen.contains(not_saved)
    expect sitting.choice(enter) == "7. The Gap ★★★" and saved_flight() == before
  })
}

test "a quicker win replaces a slower one" {
  with_gap_card(() => {
    var sitting = after_saving(10)
    expect rating_at_next_start() == "★★☆"
    _ = sitting.cross()
    expect sitting.choice(enter) == "7. The Gap ★★★" and rating_at_next_start() == "★★★"
  })
}

test "a file that's named twice is two cards, which share its flight from the next start" {
  with_gap_card(() => {
    var sitting = sit_down("gap.card gap.card")
    _ = sitting.cross()
    expect sitting.choice("m") == "7. The Gap ★★★"
    expect sitting.choice(down_arrow) == "8. The Gap draft"

    var next = sit_down("gap.card gap.card")
    expect next.choice() == "7. The Gap ★★★" and next.choice(down_arrow) == "8. The Gap ★★★"
  })
}

test "the six save nothing" {
  with_gap_card(() => {
    var sitting = sit_down()
    _ = sitting.press(down_arrow + enter)
    for (keys, frames) in keyboard.first_card_win { _ = sitting.press(keys, 100ms * frames) }
    expect sitting.choice("m") == "1. The Passing Twig ★★★" and flight_files() == []
  })
}

// When a flight can't be saved

test "if the save fails, the screen says so, and the win counts until I quit" {
  is_disk_full = each(false, true)
  with_gap_card(() => {
    if is_disk_full { set_disk_fault(:full) } else { write_file("{flight_file}/inside", "") }
    var sitting = sit_down()
    screen = sitting.cross()
    expect screen.contains("★★★  Every seed is gathered.") and screen.contains(not_saved)
    expect sitting.choice(enter) == "7. The Gap ★★★"
    watched = sitting.press("w", 4s)
    expect watched.contains("Watching") and watched.contains("★★★  Every seed is gathered.")
    expect not watched.contains(not_saved) and rating_at_next_start() == "draft"
  })
}

test "a slower win saves the quicker flight that couldn't be saved before" {
  with_gap_card(() => {
    var sitting = sit_down()
    set_disk_fault(:full)
    expect sitting.cross().contains(not_saved)
    set_disk_fault(:ok)
    _ = sitting.press(enter)
    expect not sitting.cross(10).contains(not_saved) and rating_at_next_start() == "★★★"
  })
}

test "a card that has the flight's name isn't written to" {
  // A card that's in the game counts even if it's half edited by now.
  (arguments, contents) = each(("gap.card", gap_card), ("gap.card {flight_file}", "name Half"))
  with_gap_card(() => {
    write_file(flight_file, gap_card)
    var sitting = sit_down(arguments)
    write_file(flight_file, contents)
    expect sitting.cross().contains("{not_saved}: its name is taken by a card.")
    expect read_file(flight_file) == contents
  })
}

test "a flight that can't be read is no error, and isn't replaced" {
  with_gap_card(() => {
    write_file(flight_file, bytes.encode(quick_flight))
    main_host().run_function(() => file_details.chmod("gap.card.flight", 0o200))
    var sitting = sit_down()
    expect sitting.choice() == "7. The Gap draft" and sitting.cross(10).contains(not_saved)
    main_host().run_function(() => file_details.chmod("gap.card.flight", 0o600))
    expect rating_at_next_start() == "★★★"
  })
}

test "a save doesn't follow a link" {
  target: Path = each("gap.card", "diary.txt")
  with_gap_card(() => {
    write_file("diary.txt", "Dear diary")
    main_host().run_function(() => file_details.make_symlink(target, "gap.card.flight"))
    var sitting = sit_down()
    expect sitting.cross().contains(not_saved)
    expect read_file("gap.card") == gap_card and read_file("diary.txt") == "Dear diary"
  })
}

test "a flight behind a link is loaded, and only a win that beats it brings the notice" {
  with_gap_card(() => {
    write_file("kept", bytes.encode(slow_flight))
    main_host().run_function(() => file_details.make_symlink("kept", "gap.card.flight"))
    var sitting = sit_down()
    expect sitting.choice() == "7. The Gap ★★☆"
    slower = sitting.cross(16)
    expect slower.contains("★★☆  Every seed") and not slower.contains(not_saved)
    _ = sitting.press(enter)
    expect sitting.cross().contains("{not_saved}: its name is taken by a folder or a link.")

    link = main_host().run_function(() => file_details.metadata("gap.card.flight", false))
    expect link?.kind == :link and read_file_bytes("kept") == bytes.encode(slow_flight)
    expect main_host().run_function(() => io.read("gap.card.flight")) == bytes.encode(slow_flight)
  })
}

// When the card's file has been edited

test "a win on the card as it was doesn't cost me the flight for the card as it is" {
  with_gap_card(() => {
    var earlier = sit_down()
    write_file("gap.card", redrawn_card)
    flight = bytes.encode(Flight { moves: [[:steer(:head(:left))]] })
    write_file(flight_file, flight)
    expect earlier.cross().contains("{not_saved}: the card's file has changed.")
    expect saved_flight() == flight and rating_at_next_start() == "★★★"
  })
}

test "a win while the card is half edited doesn't cost me the flight for its new drawing" {
  upset = each(Upset.all)
  with_gap_card(() => {
    var first = sit_down()
    put_card(redrawn_card)
    var second = sit_down()
    expect second.press(enter + left_arrow, 1s).contains("★★★  Every seed is gathered.")
    flight = saved_flight()

    upset_card(upset)
    won = first.cross()
    expect saved_flight() == flight
    expect won.contains("★★★  Every seed is gathered.") and won.contains(no_card_notice)
    expect first.choice(enter) == "7. The Gap ★★★"
    expect not first.press("w", 3350ms).contains("Every seed is gathered.")
    expect first.press("", 100ms).contains("★★★  Every seed is gathered.")

    put_card(redrawn_card)
    expect rating_at_next_start() == "★★★"
  })
}

test "a win after a typo is mended saves the better flight that the typo held back" {
  with_gap_card(() => {
    write_file(flight_file, bytes.encode(slow_flight))
    var sitting = sit_down()
    upset_card(:typo)
    expect sitting.cross().contains(no_card_notice) and saved_flight() == bytes.encode(slow_flight)

    put_card(gap_card)
    _ = sitting.press("r{down_arrow}", 1s)
    won = sitting.press(right_arrow, 4s)
    expect won.contains("★★☆  Every seed is gathered.") and not won.contains(not_saved)
    expect saved_flight() == bytes.encode(quick_flight) and rating_at_next_start() == "★★★"
  })
}

test "while a typo holds my best flight back, a slower win brings the notice too, until R" {
  with_gap_card(() => {
    write_file(flight_file, bytes.encode(slow_flight))
    var sitting = sit_down()
    upset_card(:typo)
    expect sitting.cross().contains(no_card_notice)
    _ = sitting.press(enter)
    slower = sitting.cross(16)
    expect slower.contains("★★☆  Every seed") and slower.contains(no_card_notice)
    expect saved_flight() == bytes.encode(slow_flight)
    expect not sitting.press("r").contains(not_saved)
  })
}

test "a typo brings no notice if there's no flight to lose, or one that's as good" {
  before: List<u8>? = each(none, some([]), bytes.encode(quick_flight))
  with_gap_card(() => {
    if before is some(contents) { write_file(flight_file, contents) }
    var sitting = sit_down()
    upset_card(:typo)
    won = sitting.cross()
    expect won.contains("★★★  Every seed is gathered.") and not won.contains(not_saved)
    expect saved_flight() == bytes.encode(quick_flight)
  })
}

type CardState = as_played | redrawn | upset(Upset)

// A flight's file, with the string that it leaves on The Gap and on the new drawing, or 0 if it
// loses there.
data Rival { contents: List<u8>?, is_flight: Bool = true, on_gap: Int = 0, on_redrawn: Int = 0 }

const rivals: List<Rival> = [
  Rival { contents: none, is_flight: false },
  Rival { contents: some([]), is_flight: false },
  Rival { contents: copy bytes.encode(quick_flight)[..9], is_flight: false },
  Rival { contents: bytes.encode(Flight { moves: [[:steer(:stop)]] }) },
  Rival { contents: bytes.encode(Flight { moves: [[:steer(:head(:left))]] }), on_redrawn: 1264 },
  Rival { contents: bytes.encode(slow_flight), on_gap: 508 },
  Rival { contents: bytes.encode(Flight { moves: [[], [:steer(:head(:right))]] }), on_gap: 688 },
]

test "whatever the two files hold, a save costs no flight that may win, and says if mine is lost" {
  (flight, twists) = each((quick_flight, 688), (slow_flight, 508))
  rival = rivals[each(0..rivals.size)]
  state = each(CardState.as_played, CardState.redrawn, CardState.upset(each(Upset.all)))
  var entry = Entry.new(card_file.parse(gap_card))
  entry.offer(flight)
  with_gap_card(() => {
    if rival.contents is some(contents) { write_file(flight_file, contents) }
    match state {
      :as_played => {}
      :redrawn => put_card(redrawn_card)
      :upset(upset) => upset_card(upset)
    }

    failure = main_host().run_function(() => save_flight(["gap.card"], 0, entry))
    is_better = twists > rival.on_gap
    is_needed = match state {
      :as_played => false
      :redrawn => rival.on_redrawn > 0
      :upset(_) => rival.is_flight
    }

    expect saved_flight()
      == if is_better and not is_needed { bytes.encode(flight) } else { rival.contents }
    expect (failure is not none) == (is_better and is_needed)
  })
}

// Interruptions, and other copies of the game

test "whatever interrupts a save, the old flight or the new one is left whole" {
  set_time_limit(120s)
  with_gap_card(() => {
    write_file(flight_file, bytes.encode(slow_flight))
    main_host().run_function(() => io.sync_tree("."))
    var sitting = sit_down()
    sitting.approach_seed()
    simulate(() => wait(1s))
    expect saved_flight() == bytes.encode(slow_flight)
      or saved_flight() == bytes.encode(quick_flight)
    expect read_file("gap.card") == gap_card
  })
}

test "Q or a signal just behind the winning frame doesn't lose the flight" {
  is_signal = each(false, true)
  with_gap_card(() => {
    var sitting = sit_down()
    sitting.approach_seed()
    set_disk_fault(:slow(500ms))
    wait(500ms)
    expect read_file_bytes(flight_file) is none
    if is_signal { sitting.process.signal(:term) } else { sitting.process.type_text("q") }
    expect sitting.process.wait_for_exit(5s) is not none
    expect saved_flight() == bytes.encode(quick_flight)
  })
}

test "a slower win doesn't replace a flight that another copy of the game has saved meanwhile" {
  with_gap_card(() => {
    var slower = sit_down()
    _ = after_saving()
    screen = slower.cross(10)
    expect screen.contains("★★☆  Every seed") and not screen.contains(not_saved)
    expect saved_flight() == bytes.encode(quick_flight)
    expect slower.choice(enter) == "7. The Gap ★★☆" and rating_at_next_start() == "★★★"
  })
}

test "if two copies of the game save at the same time, the better flight stays" {
  set_time_limit(120s)
  with_gap_card(() => {
    var slower = sit_down(), quicker = sit_down()
    _ = slower.press(enter + down_arrow, 1s)
    _ = quicker.press(enter + right_arrow, 0ms)
    _ = slower.press(right_arrow, 3200ms)
    expect flight_files() == []
    simulate(only: [], () => {
      sim.set_max_delay(200ms)
      wait(5s)
    })

    expect saved_flight() == bytes.encode(quick_flight)
    expect slower.press("").contains("★★☆  Every seed")
  })
}
