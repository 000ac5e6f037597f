// These tests run the real main on a simulated machine, with a disk and a terminal of 78 by 24.
import extra/tui
import server/scenarios { HostProcess, run_command, start_command, wait, write_file }
import ./keyboard { down_arrow, enter, right_arrow, up_arrow }
import ./main as program
import ./samples { gap_card, gap_card_with }
import ./deck

with scenarios

fn with_gap_card(scene: fn()) {
  scenarios.run(program.main, autostart: false, files: [("gap.card", gap_card)], scene)
}

// One run of the game.
data Sitting { process: HostProcess, pane: tui.Pane, bytes_shown: Size = 0 }

fn sit_down(arguments: Str = "gap.card") -> Sitting {
  process = start_command(arguments, has_terminal: true)
  process.resize(78, 24)
  wait(1s)
  Sitting { process, pane: tui.Pane.new(78, 24, 0) }
}

// Types the keys, waits, and returns the screen.
fn Sitting.press(edit self, keys: Str, time: Duration = 50ms) -> Text {
  @process.type_text(keys)
  wait(time)
  output = @process.terminal_output()
  _ = @pane.push(output.bytes[@bytes_shown..])
  @bytes_shown = output.size
  @pane.frame(0).text()
}

// The line that's chosen in the menu, with single spaces.
fn Sitting.choice(edit self, keys: Str = "") -> Text {
  _ = @press(keys)
  runs = @pane.frame(0).runs().flat_map(row => row).filter(run => run.style.reverse)
  runs.map(run => run.text).join("").words().list().join(" ")
}

// Plays the chosen card, standing still for this many frames and then walking right. Returns the
// screen once The Gap would be won.
fn Sitting.cross(edit self, after_frames: Int = 0) -> Text {
  _ = @press(enter)
  if after_frames > 0 { _ = @press(down_arrow, 100ms * after_frames) }
  @press(right_arrow, 4s)
}

test "a card of my own is a draft until it's won, and then Enter leads to the menu" {
  with_gap_card(() => {
    var sitting = sit_down()
    expect sitting.choice() == "7. The Gap draft"
    expect sitting.choice(up_arrow) == "6. The Afterimage Cage ☆☆☆"
    _ = sitting.press(down_arrow)
    expect sitting.cross().contains("★★★  Every seed is gathered.")
    expect sitting.choice(enter) == "7. The Gap ★★★"
  })
}

test "a bad card is refused before the screen is taken" {
  (contents, report) = each(
    (gap_card_with(3, "spin 7"), "gap.card:3: "),
    (gap_card_with(5, "stream < garden left 6 6"), "gap.card:5: "),
    (gap_card_with(1, "name The\x1b[2JGap"), "gap.card:1: "),
    (gap_card_with(7, ".".repeat(37)), "gap.card:7: "),
    (gap_card_with(24, "x".pad_end(38, '.')), "gap.card:24: "),
    (gap_card.replace("string 1300\n", ""), "gap.card: "),
  )
  with_gap_card(() => {
    write_file("gap.card", contents)
    refusal = run_command("gap.card")
    expect refusal.exit_code == 1 and refusal.stdout == ""
    expect refusal.stderr.starts_with(report) and refusal.stderr.lines().size == 1

    var sitting = sit_down()
    expect sitting.process.exit_code() == 1
    expect not sitting.process.terminal_output().contains("\x1b")
  })
}

test "each bad file is reported, and so is one that can't be read" {
  with_gap_card(() => {
    write_file("cards/odd.card", gap_card_with(3, "spin 7"))
    refusal = run_command("cards/odd.card gap.card lost.card cards")
    expect refusal.exit_code == 1
    expect refusal.stderr.lines() == [
      "cards/odd.card:3: the spin is an even number from 2 to 16",
      "lost.card: no such file or folder",
      "cards: it's a folder",
    ]
  })
}

test "a card from --print loads as a draft" {
  number = each(1..=6)
  with_gap_card(() => {
    write_file("copy.card", run_command("--print {number}").stdout)
    var sitting = sit_down("copy.card")
    expect sitting.choice() == "7. {deck.levels[number - 1].name} draft"
  })
}

// Writes copies of The Gap, and returns their names.
fn write_copies(count: Int) -> Text {
  names = List.filled_by(count, at => "{at + 7}.card")
  for name in names { write_file(name, gap_card) }
  names.join(" ")
}

test "the menu scrolls through 50 cards of my own, and Enter after a win opens the next" {
  with_gap_card(() => {
    var sitting = sit_down(write_copies(50))
    for number in 8..=56 {
      expect sitting.choice(down_arrow) == "{number}. The Gap draft"
    }

    expect sitting.choice(down_arrow) == "1. The Passing Twig ☆☆☆"
    expect sitting.choice(down_arrow.repeat(6)) == "7. The Gap draft"
    expect sitting.cross().contains("Press Enter for the next card.")
    expect sitting.press(enter).starts_with(" 8. The Gap")
    expect sitting.choice("m") == "8. The Gap draft"
  })
}

test "51 cards are refused, and so is a card with --print" {
  with_gap_card(() => {
    (arguments, reason) = each((write_copies(51), "at most 50"), ("--print 1 gap.card", "no card"))
    refusal = run_command(arguments)
    expect refusal.exit_code == 1 and refusal.stdout == "" and refusal.stderr.contains(reason)
  })
}
