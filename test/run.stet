// Plays the first card in the built program, as far as its first seed.
import ./running

fn main() {
  var game = running.start()
  game.wait_for("Enter play")
  game.press("\r")
  game.wait_for("Spin faster with X")
  game.press("xxxx")
  game.wait_for("▓▓".repeat(26))
  game.press("\x1b[C")
  game.wait_for("Seeds ●○")
  game.quit()
}
