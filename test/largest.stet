// Starts the built program, PROGRAM, with as many cards as it takes. Each has every stream, seed
// and twist that it may, and a flight with moves in every frame, which wins as the string runs out.
import bytes
import io
import /src/flights { Flight }
import ./running

fn largest_card() -> Text {
  var card = "name The Longest Possible!\nspin 2\nstring 60000\n"
  for mark in u8('!')..=u8('~') {
    if ".=#@o".bytes.has(mark) { continue }
    for side in ["garden", "cage"] { card.add("stream {Char(mark)} {side} around:19,9 1 48\n") }
  }

  streams = "~".repeat(38) + "\n"
  card + "card\n" + streams.repeat(16) + "@.{"o".repeat(20).pad_end(36, '.')}\n" + "=".repeat(38)
}

fn longest_flight() -> Flight {
  var flight = Flight.new()
  for frame in 0..6000 {
    for _ in 0..3 {
      flight.record(frame, :steer(if frame < 5960 { :stop } else { :head(:right) }))
    }
  }

  flight
}

fn main() {
  numbers = List.filled_by(50, at => at + 7)
  for number in numbers {
    path: Path = "./card{number}"
    io.save(path, largest_card(), durable: false)
    io.save("{path}.flight", bytes.encode(longest_flight()), durable: false)
  }

  var game = running.start(numbers)
  game.wait_for("7. The Longest Possible! ★☆☆")
  game.press("\x1b[A".repeat(7))
  game.wait_for("56. The Longest Possible! ★☆☆")
  game.press("w")
  game.wait_for("Watching")

  // A quicker win leaves the ghost on the nest, and is saved in place of the long one.
  game.press("m\rg\x1b[C")
  game.wait_for("│◇▷")
  game.wait_for("★★★  Every seed is gathered.")
  game.quit()
  if bytes.try_decode<Flight>(io.read("card56.flight"))
      != Flight { moves: [[:steer(:head(:right))]] } {
    panic("the quicker flight wasn't saved")
  }
}
