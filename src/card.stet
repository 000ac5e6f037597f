// A card, as its file gives it: its settings, and the layout of its pictures, nest and seeds.
import ./eye { Spin }
import ./round { Layout, Round, is_start_of }

// `spin` and `twists` are what a round begins with.
pub data Card { name: Text, hint: Text, spin: Spin, twists: Size, layout: Layout }

pub fn Card.start(self) -> Round { Round.new(@layout, @spin, @twists) }

pub spec fn Card.is_at_start(self, round: Round) -> Bool {
  is_start_of(round, @layout, @spin, @twists)
}
