// The command line: the card files that it names, and --print.
import server/scenarios { run_command, write_file }
import ./card_file
import ./deck
import ./samples { gap_card, gap_card_with }
import ./sittings { sit_down, with_gap_card, write_copies }

with scenarios

test "a bad card is refused before the screen is taken" {
  (contents, report) = each(
    (gap_card_with(3, "spin 7"), "gap.card:3: "),
    (gap_card_with(5, "stream < garden left 6 6"), "gap.card:5: "),
    (gap_card_with(1, "name The\x1b[2JGap"), "gap.card:1: "),
    (gap_card_with(7, ".".repeat(37)), "gap.card:7: "),
    (gap_card_with(24, "x".pad_end(38, '.')), "gap.card:24: "),
    (gap_card.replace("string 1300\n", ""), "gap.card: "),
    ("\u{feff}" + gap_card, "gap.card:1: column 1 isn't printable ASCII\n"),
    (gap_card_with(3, " spin 10"), "gap.card:3: "),
  )
  with_gap_card(() => {
    write_file("gap.card", contents)
    refusal = run_command("gap.card")
    expect refusal.exit_code == 1 and refusal.stdout == ""
    expect refusal.stderr.starts_with(report) and refusal.stderr.lines().size == 1

    var sitting = sit_down()
    expect sitting.process.exit_code() == 1
    expect not sitting.process.terminal_output().contains("\x1b")
  })
}

test "each bad file is reported, and so is one that can't be read" {
  with_gap_card(() => {
    write_file("cards/odd.card", gap_card_with(3, "spin 7"))
    refusal = run_command("cards/odd.card gap.card lost.card cards")
    expect refusal.exit_code == 1
    expect refusal.stderr.lines() == [
      "cards/odd.card:3: the spin is an even number from 2 to 16",
      "lost.card: no such file or folder",
      "cards: it's a folder",
    ]
  })
}

test "51 cards are refused, and so is a card with --print" {
  with_gap_card(() => {
    (arguments, reason) = each((write_copies(51), "at most 50"), ("--print 1 gap.card", "no card"))
    refusal = run_command(arguments)
    expect refusal.exit_code == 1 and refusal.stdout == "" and refusal.stderr.contains(reason)
  })
}

test "--print gives each of the six as a card file, with no terminal" {
  number = each(1..=6)
  with_gap_card(() => {
    printing = run_command("--print {number}")
    expect printing.exit_code == 0 and printing.stderr == ""
    expect card_file.parse(printing.stdout) == deck.cards[number - 1]
    expect printing.stdout.contains("stream w cage around:28,10 2 6\n") == (number == 5)
  })
}

test "--print refuses any other number" {
  number = each("0", "7", "-1", "one")
  with_gap_card(() => {
    refusal = run_command("--print {number}")
    expect refusal.exit_code == 1
      and refusal.stdout == ""
      and refusal.stderr.contains("from 1 to 6")
  })
}

test "a card from --print loads as a draft" {
  number = each(1..=6)
  with_gap_card(() => {
    write_file("copy.card", run_command("--print {number}").stdout)
    var sitting = sit_down("copy.card")
    expect sitting.choice() == "7. {deck.cards[number - 1].name} draft"
  })
}
