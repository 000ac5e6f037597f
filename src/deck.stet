// The cards that come with the toy, from easiest to hardest. sketch.stet explains the drawings.
//
// A bridge's twigs flow against the way that it's first crossed, or the bird could walk along on
// one twig, and never touch the spin.
import ./eye { Spin }
import ./round { Layout, Round }
import ./sketch { Stream }

// `spin` and `twists` are what a round begins with.
pub data Level { name: Text, hint: Text, spin: Spin, twists: Size, layout: Layout }

pub fn Level.start(self) -> Round { Round.new(@layout, @spin, @twists) }

pub const levels: List<Level> = [passing_twig]

const passing_twig = Level {
  name: "The Passing Twig",
  hint: "Spin faster with X, until the twigs smear into a bridge.",
  spin: 2,
  twists: 12_000,
  layout: sketch.to_layout(
    """
      ......................................
      ......................................
      ...................o..................
      ......................................
      ......................................
      ..o........o..............o...........
      =====>>>>>>>>>>>>>>>>>>>>>>>>>>>......
      ===...................................
      ==...............................o....
      =...............................====..
      =.....................................
      =.....................................
      =.@..........o...........o.........o..
      ======<<<<<<<<<<<<<<<<<<<<<<<<<<======
      =====............................=====
      ===................................===
      ==..................................==
      ==..................................==
      """,
    [
      Stream { marks: "<", side: :garden, flow: :left, length: 2, period: 6 },
      Stream { marks: ">", side: :garden, flow: :right, length: 2, period: 7 },
    ],
  ),
}
