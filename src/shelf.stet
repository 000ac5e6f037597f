// The player's own cards, as files on disk.
import io
import ./card_file { Mistake }
import ./entries { Entry }

pub const max_cards = 50

// There's a line for each bad file.
pub data BadCards { reports: List<Text> }

pub fn load(cards: [Path]) -> List<Entry> {
  var loaded = List<Entry>(), reports = List<Text>()
  for path in cards {
    level = card_file.parse(io.read(path)) catch e {
      reports.push(match e {
        io.Error(error) => error.unquoted()
        Mistake(mistake) => mistake.report(path.display())
      })

      continue
    }

    loaded.push(Entry.new(level))
  }

  if not reports.is_empty() { fail BadCards { reports } }
  loaded
}
