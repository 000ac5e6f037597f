// afterimage
//
// Runs The Afterimage Cage on the terminal until the player quits.
import cli
import io
import screen_io { ScreenIo }
import terminal
import extra/term_ui as ui
import ./app { App }
import ./deck
import ./drawings { Backlog, Drawings, TrackedScreen }
import ./view

// Fly a bird on a spinning toy, where recent pictures linger as solid things.
data Options {
  print: Text?,  // print card N of the six as a card file, to start from
}

Options is cli.Cli { print as "--print N" }

// How long the program has to finish after a signal such as SIGTERM.
const time_to_stop = 5s

// Takes over the terminal, runs the view until it ends, and then puts the terminal back.
fn run_on_screen() -> ui.Ending {
  var app = App.new()
  (ending, received) = terminal.full_screen(time_to_stop, screen => {
    with ScreenIo = screen.io(), Drawings = Backlog.new(), ScreenIo = TrackedScreen {} {
      ui.run(
        edit app,
        ui.Options { uses_mouse: false },
        (edit draft, edit provider) => with ui.View = edit provider {
          (columns, rows) = ScreenIo.size()
          view.show(edit draft, columns, rows, Drawings.lag())
        },
      )
    }
  })

  // If a signal stopped the program, it exits by that signal once main has returned.
  if received is some(signal) { Signals.exit_with_signal(signal) }
  ending
}

fn print_card(number: Str) -> u8 {
  if number.parse_digits(10) is some(n) and deck.files.get(n - 1) is some(file) {
    Console.print(file)
    return 0
  }

  io.report(1, "afterimage: --print takes a number from 1 to {deck.files.size}")
}

fn main() -> u8 {
  options = cli.read<Options>("afterimage") catch e { return cli.report(e) }
  if options.print is some(number) { return print_card(number) }
  ending = run_on_screen() catch e {
    return io.report(1, "afterimage: can't use the terminal: {e}")
  }

  match ending {
    :quit => 0
    :interrupted => 130  // as a shell reports Ctrl-C
  }
}
