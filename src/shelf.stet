// The player's own cards, as files on disk, each with its flight beside it.
import bytes
import file_details
import io
import ./card { Card }
import ./card_file { Mistake }
import ./entries { Entry }
import ./flights { Flight }

pub const max_cards = 50

// How long a save waits for another copy of the game to finish saving the same flight.
const time_to_wait = 2s

// There's a line for each bad file.
pub data BadCards { reports: List<Text> }

pub fn load(card_paths: [Path]) -> List<Entry> {
  var loaded = List<Entry>(), reports = List<Text>()
  for path in card_paths {
    card = card_file.parse(io.read(path)) catch e {
      reports.push(match e {
        io.Error(error) => error.unquoted()
        Mistake(mistake) => mistake.report(path.display())
      })

      continue
    }

    var entry = Entry.new(card)
    if read_flight(path) is some(flight) { entry.offer(flight) }
    loaded.push(entry)
  }

  if not reports.is_empty() { fail BadCards { reports } }
  loaded
}

fn flight_path(card_path: Path) -> Path { "{card_path}.flight" }

// A flight that's damaged or can't be read is no error. It just doesn't count.
fn read_flight(card_path: Path) -> Flight? {
  bytes.try_decode<Flight>(try read_if_possible(flight_path(card_path)))
}

// This doesn't wait for a pipe, or read a device for ever.
fn read_if_possible(path: Path) -> List<u8>? {
  file_details.open_regular_file(path).read_all() catch _ { none }
}

table Refusal | reason: Str {
  not_a_file  | "its name is taken by a folder or a link"
  is_a_card   | "its name is taken by a card"
  redrawn     | "the card's file has changed"
  no_drawing  | "the card's file can't be read as a card"
}

// Saves the best flight of one of the cards, unless the one on disk is as good. Returns the reason
// if it can't.
pub fn save_flight(card_paths: [Path], index: Size, entry: Entry) -> Text? {
  claim before io.update(path: updated) { identical(updated, flight_path(card_paths[index])) }

  win = entry.best else panic("a round that was won replays as a win")
  flight = win.flight.value
  as_played = entry.card.value
  card_path = card_paths[index]
  path = flight_path(card_path)

  // A signal that arrives now mustn't cancel the save.
  as_cleanup(() => {
    // With nothing to write, it doesn't matter whether the name or its folder can be written to.
    if read_flight(card_path) is some(saved) and saved.is_as_good_as(flight, as_played) { return }
    check_name_is_free(path, card_paths)

    // Another copy of the game may be saving too, so the choice is made in the update's own turn.
    io.update(path, wait: time_to_wait, found => {
      contents = found else return bytes.encode(flight)
      next_contents(contents, flight, as_played, as_now_drawn: read_card(card_path))
    })
  }) catch e {
    return match e {
      Refusal(refusal) => refusal.reason
      io.Error(error) => "{error.reason}"
    }
  }

  none
}

// Refuses a flight's name that's in use for something else, whatever that holds.
fn check_name_is_free(path: Path, card_paths: [Path]) {
  // A link that came with a friend's card could lead to any file.
  if file_details.metadata(path, false) is some(found) and found.kind is not :file {
    fail Refusal.not_a_file
  }

  // A card of this game may be half edited by now, so that its contents wouldn't give it away.
  for card_path in card_paths {
    if io.is_same_file(path, card_path) { fail Refusal.is_a_card }
  }
}

// Decides what a flight's file is to hold once `flight` has won the card `as_played`. The card's
// file may have been edited since the game started, and `as_now_drawn` is what it has now. If
// that's none, there's no telling what the saved flight wins.
fn next_contents(contents: [u8], flight: Flight, as_played: Card, as_now_drawn: Card?) -> List<u8> {
  // **A flight is only replaced by one that's known to beat it,** on both drawings.
  claim if succeeds and result != contents and bytes.try_decode<Flight>(contents) is some(saved) {
    flight.beats(saved, as_played)
      and as_now_drawn is some(now_drawn)
      and flight.beats(saved, now_drawn)
  }

  // **No better win is left unsaved without a refusal.**
  claim if succeeds {
    bytes.try_decode<Flight>(result) is some(kept)
      and (kept == flight or (result == contents and not flight.beats(kept, as_played)))
  }

  // A card that this game wasn't started with can only be known by its contents.
  if to_card(contents) is not none { fail Refusal.is_a_card }
  saved = bytes.try_decode<Flight>(contents) else return bytes.encode(flight)
  if saved.is_as_good_as(flight, as_played) { return contents }
  now_drawn = as_now_drawn else fail Refusal.no_drawing
  if saved.is_as_good_as(flight, now_drawn) { fail Refusal.redrawn }
  bytes.encode(flight)
}

fn read_card(card_path: Path) -> Card? { to_card(try read_if_possible(card_path)) }

fn to_card(contents: [u8]) -> Card? {
  card_file.parse(contents) catch _ { none }
}
