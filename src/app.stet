// The game as a whole: which card is in the toy, whether it's being played, and the best results.
import ./bird { Bird }
import ./card { Card }
import ./deck
import ./entries { Entry, Stars, is_kept_or_beaten, stars_for_win }
import ./eye { is_next_frame }
import ./flights { Flight }
import ./ghosts { Ghost }
import ./round { Move, Round, is_same_moment }

// A round is `ready` until the player's first move, and a pause before that move leads back there.
pub type Mode = choosing | ready | playing | paused(has_begun: Bool)

// The round in sight has been set going, whoever flies it. It may be paused, or over by now.
pub spec fn has_begun(mode: Mode) -> Bool { mode is :playing | :paused(true) }

// Who flies the round. The player's moves are recorded as they're made, and a replay makes those of
// a card's best flight. The ghost keeps flying while it's hidden, so that it can be shown at any
// frame.
type Pilot = player(flight: Flight, ghost: Ghost?) | replay(Frozen<Flight>)

fn Pilot.ghost(self) -> read Ghost? {
  if self is :player(_, some(ghost)) { ghost } else { none }
}

// This is for claims and tests, which compare two pilots in all but their ghosts.
fn Pilot.without_ghost(self) -> Pilot {
  if self is :player(flight, _) { :player(flight, none) } else { self }
}

fn Pilot.play_frame(edit self, edit round: Round) {
  match edit self {
    :replay(flight) => flight.value.play_frame(edit round)
    :player(_, ghost) => {
      round.advance()
      if edit ghost is some(rival) { rival.advance() }
    }
  }
}

// It has played no frame yet, and its ghost or its replay is of this card's best flight.
spec fn Pilot.is_about_to_fly(self, entry: Entry) -> Bool {
  match self {
    :player(flight, ghost) => flight.moves.is_empty()
      and identical(ghost?.flight, entry.best?.flight)
      and if ghost is some(rival) { rival.is_at(entry.card.value, 0) }
    :replay(flight) => entry.best is some(win) and identical(win.flight, flight)
  }
}

// What has become of the flight, once a card of the player's own has been won. `own_index` says
// which of those it is.
pub type Saving = settled | due(own_index: Size) | failed(reason: Text)

pub type App {
  // The menu has an entry for each of the six cards, and then for each of the player's own.
  pub readonly entries: List<Entry>,
  // The index of the entry that's chosen in the menu, and whose card is played.
  pub readonly chosen: Size,
  pub readonly round: Round,
  pub readonly mode: Mode,
  pub readonly saving: Saving = :settled,
  pilot: Pilot = :player(Flight.new(), none),
  wants_ghost: Bool = false,
}
  // The round in sight is on the card that's named above it, and that gets its stars.
  claim @chosen < @entries.size
  claim @mode is :choosing
    or identical(@round.eye.pictures.value, @entries[@chosen].card.layout.pictures)
  // **A round waits for the first move,** just as its card lays it out.
  claim if @mode is :ready | :paused(false) { @entries[@chosen].card.value.is_at_start(@round) }
  claim every pub method except [make_move, watch, start_over] {
    if has_begun(@mode) { has_begun(old @mode) }
  }
  claim every pub method except [open_menu, start_round, go_on, start_over] {
    if has_begun(old @mode) { has_begun(@mode) }
  }
  // **Only a move or the pause key sets the toy going,** unless it's to show a flight.
  claim every pub method except [make_move, toggle_pause, watch, start_over] {
    if @mode is :playing { old @mode is :playing }
  }
  // **Only a frame moves a round on.** The other exceptions begin a new one.
  claim every pub method except [advance, start_round, go_on, watch, start_over] {
    is_same_moment(old @round, @round)
  }
  // **The round that I fly is the one that its flight replays,** and so is the one that I watch.
  claim @mode is :choosing or match @pilot {
    :player(flight, _) => flight.is_record_of(@entries[@chosen].card.value, @round)
    :replay(flight) => @entries[@chosen].is_showing(flight.value, @round)
  }
  // **The ghost has flown just as many frames as I have,** whether it's shown or not.
  claim if @mode is not :choosing and @pilot.ghost() is some(ghost) {
    ghost.is_at(@entries[@chosen].card.value, @round.eye.frame)
  }
  // **It flies the flight that the card had when my round began.**
  claim if @mode is not :choosing and @pilot is :player(_, _) and @round.outcome() != :won {
    identical(@pilot.ghost()?.flight, @entries[@chosen].best?.flight)
  }
  claim every pub method except [start_round, go_on, watch, start_over] {
    identical(@pilot.ghost()?.flight, (old @pilot).ghost()?.flight)
  }
  // **Only its key shows or hides it.**
  claim every pub method except [toggle_ghost] { @wants_ghost == old @wants_ghost }
  // **No card loses its flight,** except to a better one, and only a frame of my own can bring
  // that.
  claim every pub method except [advance] { identical(@entries, old @entries) }
  claim every pub method except [advance] {
    if @saving is :due(_) { @saving == old @saving }
  }

pub fn App.new(own_entries: [Entry] = []) -> App {
  claim not result.wants_ghost

  App {
    entries: deck.cards.map(card => Entry.new(card)) + own_entries,
    chosen: if own_entries.is_empty() { 0 } else { deck.cards.size },
    round: deck.cards[0].start(),
    mode: :choosing,
  }
}

pub fn App.card(self) -> read Card { @entries[@chosen].card.value }

// Where a card of the menu is among the player's own, or none if it's one of the six.
fn own_index(index: Size) -> Size? { Size.of(index - deck.cards.size) }

// The six are known to be winnable, but a card of the player's own has to be won first.
pub fn App.is_draft(self, index: Size) -> Bool {
  own_index(index) is not none and @entries[index].best is none
}

pub fn App.open_menu(edit self) {
  claim @mode is :choosing

  @mode = :choosing
}

// Moves through the menu, and goes round at its ends.
pub fn App.choose(edit self, offset: Int) {
  if @mode is :choosing { @chosen = (@chosen + offset).floor_mod(@entries.size) }
}

pub fn App.start_round(edit self) {
  claim @mode is :ready and @chosen == old @chosen

  entry = @entries[@chosen]
  ghost = entry.best.map(win => Ghost.new(win.flight, entry.card.value))
  @begin_round(:player(Flight.new(), ghost))
}

// Shows the chosen card's flight from its start, if it has one.
pub fn App.watch(edit self) {
  claim if @entries[@chosen].best is none {
    identical(self, old self)
  } else {
    @is_watching() and @mode is :playing and @card().is_at_start(@round)
  }

  win = @entries[@chosen].best else return
  @begin_round(:replay(win.flight))
}

// The player's round waits for the first move, but a replay starts at once.
fn App.begin_round(edit self, take pilot: Pilot) {
  proved require pilot.is_about_to_fly(@entries[@chosen])

  @round = @card().start()
  @mode = if pilot is :replay(_) { :playing } else { :ready }
  @pilot = pilot
  @saving = :settled
}

pub fn App.is_watching(self) -> Bool { @pilot is :replay(_) }

// Whether the round has begun, is the player's and isn't over, so that leaving would abandon it.
pub fn App.is_player_mid_round(self) -> Bool {
  @mode is :playing | :paused(true) and not @is_watching() and @round.outcome() is none
}

// Whether there's a round in sight with a flight to race, even if its ghost is hidden or has gone.
pub fn App.has_ghost(self) -> Bool { @mode is not :choosing and @pilot.ghost() is not none }

pub fn App.toggle_ghost(edit self) {
  // **It isn't a move,** and changes nothing but my choice.
  claim identical(self, App { ..old self, wants_ghost: @wants_ghost })
  claim (@wants_ghost != old @wants_ghost)
    == (@mode is not :choosing and @pilot.ghost() is not none)

  if @has_ghost() { @wants_ghost = not @wants_ghost }
}

pub fn App.ghost_in_sight(self) -> Bird? {
  // **It's just where its flight's bird was,** and shows unless it's hidden or its flight has
  // ended.
  claim if @mode is not :choosing and @wants_ghost and @pilot.ghost() is some(ghost) {
    match result {
      some(bird) => ghost.flight.value.round_at(@card(), @round.eye.frame) is some(shown)
        and shown.eye.frame == @round.eye.frame
        and identical(bird, shown.bird)
      none => any earlier in 0..@round.eye.frame {
        ghost.flight.value.round_at(@card(), earlier) is some(end) and end.outcome() is not none
      }
    }
  } else {
    result is none
  }

  if @has_ghost() and @wants_ghost { (try @pilot.ghost()).bird() } else { none }
}

pub fn App.start_over(edit self) {
  claim @is_watching() == (old self).is_watching() and @chosen == old @chosen
  claim @is_watching() or @mode is :ready
  claim old @mode is :choosing or @card().is_at_start(@round)

  if @is_watching() { @watch() } else { @start_round() }
}

// Whether it's the last of the six, or the last of the player's own.
pub fn App.is_last_card(self) -> Bool {
  next = @chosen + 1
  own_index(next) == 0 or next == @entries.size
}

// Once a round is over, goes on to the next card, or to another try at this one.
pub fn App.go_on(edit self) {
  // A round that isn't over is left alone.
  claim if (old @round).outcome() is none {
    identical(self, old self)
  } else {
    @mode is :ready | :choosing
  }

  outcome = @round.outcome() else return
  match outcome {
    :won if @is_watching() or @is_last_card() => @open_menu()
    :won => {
      @open_menu()
      @choose(1)
      @start_round()
    }
    :unwound => @start_round()
  }
}

// Any move sets the toy going, unless there's no round in sight for the player to fly.
pub fn App.make_move(edit self, move: Move) {
  claim if old @mode is :choosing
      or (old @round).outcome() is not none
      or (old self).is_watching() {
    identical(self, old self)
  } else {
    @mode is :playing
  }

  if @mode is :choosing or @round.outcome() is not none { return }
  if edit @pilot is :player(flight, _) {
    spec before = flight
    flight.record(@round.eye.frame, move)

    // The frames so far replay as they did, so the new move is all that has to be accounted for.
    proof flights.past_is_kept(before, flight, @entries[@chosen].card.value, @round.eye.frame)
    @round.make_move(move)
    @mode = :playing
  }
}

pub fn App.pause(edit self) {
  // **A pause leaves the whole round as it was,** down to the bird's heading and flaps.
  claim identical(@round, old @round)
  claim if old @mode is :playing { @mode is :paused(true) } else { @mode == old @mode }

  if @mode is :playing { @mode = :paused(true) }
}

pub fn App.toggle_pause(edit self) {
  // **The pause key pauses any round that isn't paused,** and then puts it back as it was.
  claim (@mode is :paused(_)) == (old @mode is :ready | :playing)
  claim has_begun(@mode) == has_begun(old @mode)
  claim (@mode is :choosing) == (old @mode is :choosing)
  claim identical(@round, old @round)

  @mode = match @mode {
    :choosing => :choosing
    :ready => :paused(false)
    :playing => :paused(true)
    :paused(was_playing) => if was_playing { :playing } else { :ready }
  }
}

pub fn App.advance(edit self) {
  // **Nothing moves, and no string is lost, unless the game is being played.**
  claim if old @mode is not :playing { identical(self, old self) }

  // **Otherwise exactly one frame of the round is played,** so all that it claims holds here too.
  // A replay makes its moves first.
  claim if old @mode is :playing and not @is_watching() {
    identical(@round, (old @round).one_frame_later())
  }

  claim if old @mode is :playing and (old @round).outcome() is none {
    is_next_frame(old @round.eye, @round.eye, @round.dial)
  } else {
    identical(self, old self)
  }

  claim @mode == old @mode and @chosen == old @chosen
  claim identical(@pilot.without_ghost(), (old @pilot).without_ghost())

  // **Watching keeps and saves nothing.**
  claim if @is_watching() { identical(@entries, old @entries) and @saving == old @saving }
  claim @entries.size == old @entries.size
  claim every at, entry in @entries {
    identical(entry.card, (old @entries)[at].card)
      and is_kept_or_beaten((old @entries)[at].best, entry.best)
  }

  // **A win always leaves the card with a flight that's at least as good.**
  claim if (old @round).outcome() is none and @round.outcome() == :won and not @is_watching() {
    @entries[@chosen].best is some(win)
      and win.twists >= @round.twists
      and if @chosen >= 6 { @saving == :due(@chosen - 6) }
  }

  if @mode is not :playing or @round.outcome() is not none { return }
  @pilot.play_frame(edit @round)
  if @round.outcome() == :won { @keep_win() }
}

// Offers the player's flight to its card, and asks for a save if the card is the player's own.
fn App.keep_win(edit self) {
  proved require @mode is :playing and @round.outcome() == :won
  proved require if @pilot is :player(flight, _) { flight.wins(@card(), @round.twists) }

  :player(flight, _) = @pilot else return
  @entries[@chosen].offer(flight)
  if own_index(@chosen) is some(index) { @saving = :due(index) }
}

pub fn App.finish_saving(edit self, failure: Text?) {
  @saving = if failure is some(reason) { :failed(reason) } else { :settled }
}

// The stars that this round has earned.
pub fn App.stars(self) -> Stars {
  if @round.outcome() != :won { return 0 }
  stars_for_win(@round.twists, @card().twists)
}

// **The ghost makes no difference to my round, my stars or my flight.** Two games that differ only
// in their ghosts still do after the same move, or after a frame. This is only here for its claim.
pub fn ghost_is_harmless(take one: App, take other: App, move: Move?) -> ProofOnly<Bool> {
  proved require is_same_but_for_ghost(one, other)
  claim result

  if move is some(made) {
    one.make_move(made)
    other.make_move(made)
  } else {
    one.advance()
    other.advance()
  }

  proof_only(is_same_but_for_ghost(one, other))
}

spec fn is_same_but_for_ghost(one: App, other: App) -> Bool {
  identical(one.round, other.round)
    and identical(one.pilot.without_ghost(), other.pilot.without_ghost())
    and identical(one.entries, other.entries)
    and one.chosen == other.chosen
    and one.mode == other.mode
    and one.saving == other.saving
}
