// afterimage
//
// Runs The Afterimage Cage on the terminal until the player quits.
import cli
import io
import screen_io { ScreenIo }
import terminal
import extra/term_ui as ui
import ./app { App }
import ./deck
import ./drawings { Backlog, Drawings, TrackedScreen }
import ./shelf
import ./view

// **Only a card's flight is ever written to,** by an update that replaces it whole.
claim never uses files except [files.read, io.update]
claim never uses io.update except [shelf.save_flight]

// Fly a bird on a spinning toy, where recent pictures linger as solid things.
data Options {
  cards: List<cli.File>,  // card files of your own
  print: Text?,           // print card N of the six as a card file, to start from
}

Options is cli.Cli { cards as "CARD", print as "--print N" }

// How long the program has to finish after a signal such as SIGTERM.
const time_to_stop = 5s

// Takes over the terminal, runs the view until it ends, and then puts the terminal back.
fn run_on_screen(edit state: App, card_paths: [Path]) -> ui.Ending {
  (ending, received) = terminal.full_screen(time_to_stop, screen => {
    with ScreenIo = screen.io(), Drawings = Backlog.new(), ScreenIo = TrackedScreen {} {
      ui.run(
        edit state,
        ui.Options { uses_mouse: false },
        (edit draft, edit provider) => with ui.View = edit provider {
          (columns, rows) = ScreenIo.size()
          view.show(edit draft, columns, rows, Drawings.lag())
          save_if_due(edit draft, card_paths)
        },
      )
    }
  })

  // If a signal stopped the program, it exits by that signal once main has returned.
  if received is some(signal) { Signals.exit_with_signal(signal) }
  ending
}

// This runs in the same event as the winning frame, so no key, not even Q, can come first.
fn save_if_due(edit state: App, card_paths: [Path]) {
  :due(own_index) = state.saving else return
  failure = shelf.save_flight(card_paths, own_index, state.entries[state.chosen])
  state.finish_saving(failure)
}

fn print_card(number: Str) -> u8 {
  if number.parse_digits(10) is some(n) and deck.files.get(n - 1) is some(file) {
    Console.print(file)
    return 0
  }

  io.report(1, "afterimage: --print takes a number from 1 to {deck.files.size}")
}

fn main() -> u8 {
  options = cli.read<Options>("afterimage") catch e { return cli.report(e) }
  if options.print is some(number) {
    if options.cards.is_empty() { return print_card(number) }
    return io.report(1, "afterimage: --print takes no card files")
  }

  if options.cards.size > shelf.max_cards {
    return io.report(1, "afterimage: it takes at most {shelf.max_cards} card files")
  }

  paths = options.cards.map(file => file.path())
  own_entries = shelf.load(paths) catch bad {
    for report in bad.reports { io.print_error(report) }
    return 1
  }

  var state = App.new(own_entries)
  ending = run_on_screen(edit state, paths) catch e {
    return io.report(1, "afterimage: can't use the terminal: {e}")
  }

  match ending {
    :quit => 0
    :interrupted => 130  // as a shell reports Ctrl-C
  }
}
