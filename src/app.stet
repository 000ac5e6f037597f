// The game as a whole: which card is in the toy, and whether it's being played.
import ./bird { Command }
import ./deck { Level }
import ./round { Notch, Round }

// A round is `ready` until the player's first move.
pub type Mode = ready | playing | paused

pub type Move = steer(Command) | spin(Notch)

pub type App { pub readonly level_index: Size, pub readonly game: Round, pub readonly mode: Mode }

pub fn App.new() -> App {
  App { level_index: 0, game: deck.levels[0].start(), mode: :ready }
}

pub fn App.level(self) -> read Level { deck.levels[@level_index] }

pub fn App.restart(edit self) {
  @game = deck.levels[@level_index].start()
  @mode = :ready
}

// Any move sets the toy going.
pub fn App.make_move(edit self, move: Move) {
  claim @game.twists == old @game.twists

  if @game.outcome() is not none { return }
  @mode = :playing
  match move {
    :steer(command) => @game.command(command)
    :spin(notch) => @game.turn_dial(notch)
  }
}

pub fn App.pause(edit self) {
  if @mode is :playing { @mode = :paused }
}

pub fn App.toggle_pause(edit self) {
  @mode = if @mode is :playing { :paused } else { :playing }
}

pub fn App.advance(edit self) {
  // **Nothing moves, and no string is lost, unless the game is being played.**
  claim if old @mode is not :playing { identical(self, old self) }

  if @mode is :playing { @game.advance() }
}
