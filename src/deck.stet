// The cards that come with the toy, from easiest to hardest. sketch.stet explains the drawings.
//
// A bridge's twigs flow against the way that it's first crossed, or the bird could walk along on
// one twig, and never touch the spin.
import ./eye { Spin }
import ./round { Layout, Round }
import ./sketch { Stream }

// `spin` and `twists` are what a round begins with.
pub data Level { name: Text, hint: Text, spin: Spin, twists: Size, layout: Layout }

pub fn Level.start(self) -> Round { Round.new(@layout, @spin, @twists) }

pub const levels: List<Level> = [passing_twig, sliding_bars, bridge_and_bars]

const passing_twig = Level {
  name: "The Passing Twig",
  hint: "Spin faster with X, until the twigs smear into a bridge.",
  spin: 2,
  twists: 12_000,
  layout: sketch.to_layout(
    """
      ......................................
      ......................................
      ...................o..................
      ......................................
      ......................................
      ..o........o..............o...........
      =====>>>>>>>>>>>>>>>>>>>>>>>>>>>......
      ===...................................
      ==...............................o....
      =...............................====..
      =.....................................
      =.....................................
      =.@..........o...........o.........o..
      ======<<<<<<<<<<<<<<<<<<<<<<<<<<======
      =====............................=====
      ===................................===
      ==..................................==
      ==..................................==
      """,
    [
      Stream { marks: "<", side: :garden, flow: :left, length: 2, period: 6 },
      Stream { marks: ">", side: :garden, flow: :right, length: 2, period: 7 },
    ],
  ),
}

const sliding_bars = Level {
  name: "The Sliding Bars",
  hint: "These walls are only smeared bars. Spin slower with Z, and gaps will open.",
  spin: 16,
  twists: 10_000,
  layout: sketch.to_layout(
    """
      .............############.............
      .......#######.....b....#######.......
      ...#####.a.........b........c.#####...
      ####.....a.........b........c.....####
      .........a.........b........c.........
      .........a.........b........c.........
      .........a....o....b....o...c..o......
      .........a.........b..======c====.....
      .........a.........b........c.........
      .........a.........b........c.........
      .........a....o....b........c.......o.
      .........a..=====..b..====..c....=====
      .........a.........b........c.........
      .........a.........b........c.........
      ..@...o..a.........b...o....c.........
      ######################################
      ..##################################..
      .###..............................###.
      """,
    [
      Stream { marks: "a", side: :cage, flow: :down, length: 3, period: 8 },
      Stream { marks: "b", side: :cage, flow: :up, length: 4, period: 7 },
      Stream { marks: "c", side: :cage, flow: :down, length: 4, period: 6 },
    ],
  ),
}

const bridge_and_bars = Level {
  name: "Bridge and Bars",
  hint: "No one spin will do here. Fast for the bridges, and slow for the bars.",
  spin: 6,
  twists: 13_000,
  layout: sketch.to_layout(
    """
      #####^..........................v.....
      .....^..........................v.....
      .....^..........................v.....
      .....^..........................v.....
      .....^..........................v.....
      .o...^........o........o........vo....
      ========>>>>>>>>>>>>>>>>>>>>>>======..
      ====............................v.....
      ==..............................v.....
      ................................v==...
      ................................v.....
      ................................v...o.
      ................................v..===
      ................................v.....
      .@..........o.........o.........v...o.
      =====<<<<<<<<<<<<<<<<<<<<<<<<<========
      ====............................======
      ===...............................====
      """,
    [
      Stream { marks: "<", side: :garden, flow: :left, length: 2, period: 6 },
      Stream { marks: ">", side: :garden, flow: :right, length: 2, period: 7 },
      Stream { marks: "v", side: :cage, flow: :down, length: 4, period: 7 },
      Stream { marks: "^", side: :cage, flow: :up, length: 4, period: 6 },
    ],
  ),
}
