// Starts the built program, PROGRAM, with as many cards as it takes. Each has every stream, seed
// and twist that it may, and a flight with moves in every frame, which wins as the string runs out.
import bytes
import exec
import io
import settings
import tasks
import extra/tui
import /src/flights { Flight }
import ./watching { wait_for }

fn largest_card() -> Text {
  var card = "name The Longest Possible!\nspin 2\nstring 60000\n"
  for mark in u8('!')..=u8('~') {
    if ".=#@o".bytes.has(mark) { continue }
    for side in ["garden", "cage"] { card.add("stream {Char(mark)} {side} around:19,9 1 48\n") }
  }

  streams = "~".repeat(38) + "\n"
  card + "card\n" + streams.repeat(16) + "@.{"o".repeat(20).pad_end(36, '.')}\n" + "=".repeat(38)
}

fn longest_flight() -> Flight {
  var flight = Flight.new()
  for frame in 0..6000 {
    for _ in 0..3 {
      flight.record(frame, :steer(if frame < 5960 { :stop } else { :head(:right) }))
    }
  }

  flight
}

fn main() {
  program = settings.program("PROGRAM") else panic("PROGRAM isn't set")
  var command: exec.Command = "{program}"
  for number in 7..=56 {
    path: Path = "./card{number}"
    io.save(path, largest_card(), durable: false)
    io.save("{path}.flight", bytes.encode(longest_flight()), durable: false)
    command = "{command} card{number}"
  }

  options = exec.Start {
    input: :terminal,
    output: :terminal,
    rows: 24,
    columns: 80,
    input_permit: exec.any_input(),
  }

  :started(child) = exec.start(command, options) else panic("it didn't start")
  terminal = Exec.stream(child, :input) else panic("it has no terminal")
  var screen = tui.Pane.new(80, 24, 0)
  wait_for(terminal, edit screen, "7. The Longest Possible! ★☆☆")
  terminal.add("\x1b[A".repeat(7).bytes)
  wait_for(terminal, edit screen, "56. The Longest Possible! ★☆☆")
  terminal.add("w".bytes)
  wait_for(terminal, edit screen, "Watching")

  // A quicker win leaves the ghost on the nest, and is saved in place of the long one.
  terminal.add("m\rg\x1b[C".bytes)
  wait_for(terminal, edit screen, "│◇▷")
  wait_for(terminal, edit screen, "★★★  Every seed is gathered.")
  terminal.add("q".bytes)
  while tasks.limit_waits(10s, () => terminal.next()) is not none {}
  if not exec.wait_for_end(child) is :exited(0) { panic("it didn't end cleanly") }
  if bytes.try_decode<Flight>(io.read("card56.flight"))
      != Flight { moves: [[:steer(:head(:right))]] } {
    panic("the quicker flight wasn't saved")
  }
}
