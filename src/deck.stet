// The cards that come with the toy, from easiest to hardest. sketch.stet explains the drawings.
//
// A bridge's twigs flow against the way that it's first crossed, or the bird could walk along on
// one twig, and never touch the spin.
import ./round { Level }
import ./sketch { Stream }
import ./grid { Cell }

pub const levels: List<Level> = [
  passing_twig,
  sliding_bars,
  bridge_and_bars,
  updraft,
  pinwheel,
  afterimage_cage,
]

const passing_twig = Level {
  name: "The Passing Twig",
  hint: "Spin faster with X, until the twigs smear into a bridge.",
  spin: 2,
  twists: 12_000,
  layout: sketch.to_layout(
    """
      ......................................
      ......................................
      ...................o..................
      ......................................
      ......................................
      ..o........o..............o...........
      =====>>>>>>>>>>>>>>>>>>>>>>>>>>>......
      ===...................................
      ==...............................o....
      =...............................====..
      =.....................................
      =.....................................
      =.@..........o...........o.........o..
      ======<<<<<<<<<<<<<<<<<<<<<<<<<<======
      =====............................=====
      ===................................===
      ==..................................==
      ==..................................==
      """,
    [
      Stream { marks: "<", side: :garden, flow: :left, length: 2, period: 6 },
      Stream { marks: ">", side: :garden, flow: :right, length: 2, period: 7 },
    ],
  ),
}

const sliding_bars = Level {
  name: "The Sliding Bars",
  hint: "These walls are only smeared bars. Spin slower with Z, and gaps will open.",
  spin: 16,
  twists: 6_000,
  layout: sketch.to_layout(
    """
      .............############.............
      .......#######.....b....#######.......
      ...#####.a.........b........c.#####...
      ####.....a.........b........c.....####
      .........a.........b........c.........
      .........a.........b........c.........
      .........a....o....b....o...c..o......
      .........a.........b..======c====.....
      .........a.........b........c.........
      .........a.........b........c.........
      .........a....o....b........c.......o.
      .........a..=====..b..====..c....=====
      .........a.........b........c.........
      .........a.........b........c.........
      ..@...o..a.........b...o....c.........
      ######################################
      ..##################################..
      .###..............................###.
      """,
    [
      Stream { marks: "a", side: :cage, flow: :down, length: 3, period: 8 },
      Stream { marks: "b", side: :cage, flow: :up, length: 4, period: 7 },
      Stream { marks: "c", side: :cage, flow: :down, length: 4, period: 6 },
    ],
  ),
}

const bridge_and_bars = Level {
  name: "Bridge and Bars",
  hint: "Spin fast for the bridges, and slowly for the bars.",
  spin: 6,
  twists: 10_000,
  layout: sketch.to_layout(
    """
      #####^..........................v.....
      .....^..........................v.....
      .....^..........................v.....
      .....^..........................v.....
      .....^..........................v.....
      .o...^........o........o........vo....
      ========>>>>>>>>>>>>>>>>>>>>>>======..
      ====............................v.....
      ==..............................v.....
      ................................v==...
      ................................v.....
      ................................v...o.
      ................................v..===
      ................................v.....
      .@..........o.........o.........v...o.
      =====<<<<<<<<<<<<<<<<<<<<<<<<<========
      ====............................======
      ===...............................====
      """,
    [
      Stream { marks: "<", side: :garden, flow: :left, length: 2, period: 6 },
      Stream { marks: ">", side: :garden, flow: :right, length: 2, period: 7 },
      Stream { marks: "v", side: :cage, flow: :down, length: 4, period: 7 },
      Stream { marks: "^", side: :cage, flow: :up, length: 4, period: 6 },
    ],
  ),
}

const updraft = Level {
  name: "The Updraft",
  hint: "Rising twigs are a lift if you spin slowly, and a pillar if you spin fast.",
  spin: 10,
  twists: 10_000,
  layout: sketch.to_layout(
    """
      ......................................
      ......................................
      ......o..............o................
      .....^^^.......o.<<<<<<<<.o...........
      .....^^^......<<<........<<<..........
      .o...^^^....<<..............<<....o...
      =====^^^==<<..................<<====..
      .....^^^=.............................
      .....^^^=.............................
      .....^^^=.............................
      .....^^^=......####################...
      .....^^^=......#..................v...
      .....^^^=......#..................v...
      .....^^^.......#..........o.......v...
      .....^^^.......#..ssssssssssssssssv...
      .@...^^^.......#o.ssssssssssssssssv.o.
      =========......#######################
      =======..........###################..
      """,
    [
      Stream { marks: "^", side: :garden, flow: :up, length: 1, period: 5 },
      Stream { marks: "<", side: :garden, flow: :left, length: 2, period: 7 },
      Stream { marks: "s", side: :cage, flow: :right, length: 1, period: 8 },
      Stream { marks: "v", side: :cage, flow: :down, length: 3, period: 6 },
    ],
  ),
}

const pinwheel = Level {
  name: "The Pinwheel",
  hint: "Spin fast to climb over the wheel, and slowly to get between its spokes.",
  spin: 4,
  twists: 10_000,
  layout: sketch.to_layout(
    """
      ......................................
      ...........................o..........
      .........................wwwww........
      .....................o.wwwwwwwww.o....
      ......................wwwwwwwwwww.....
      .....................wwwwwwwwwwwww....
      .....................wwwwwwwwwwwww....
      ....................wwwww.....wwwww...
      ....................wwwww.....wwwww...
      .@......o....o......wwwww..o..wwwww.o.
      ===<<<<<<<<<<<<<<<==wwwww.###.wwwww===
      ==..................wwwww.....wwwww.==
      ==...................wwwwwwwwwwwww..==
      =....................wwwwwwwwwwwww...=
      =.....................wwwwwwwwwww....=
      =......................wwwwwwwww.....=
      =........................wwwww.......=
      =....................................=
      """,
    [
      Stream { marks: "<", side: :garden, flow: :left, length: 2, period: 8 },
      Stream { marks: "w", side: :cage, flow: :around(Cell { x: 27, y: 9 }), length: 2, period: 6 },
    ],
  ),
}

const afterimage_cage = Level {
  name: "The Afterimage Cage",
  hint: "One spin keeps the bridge whole and the first bars open. Find it.",
  spin: 16,
  twists: 10_000,
  layout: sketch.to_layout(
    """
      ..................##..................
      ..............##########..............
      ...........####c......c####...........
      .........###...c...o..c...###.........
      .........a.....c......c.....b........o
      .........a.....c......c.....b....^^^==
      .........a.....c..o...c.....b....^^^==
      .........a...============...b....^^^==
      .........a..................b....^^^==
      .........a..................b....^^^==
      .........ao................ob....^^^==
      .........a==.....====.....==b==..^^^==
      .........a..................b....^^^==
      .........a..................b....^^^==
      .@....o..a....o........o....b..o.^^^==
      ===<<<<<<<<<<<<<<<<<<<<<<<<<<<========
      ==...............................=====
      ==..................................==
      """,
    [
      Stream { marks: "<", side: :garden, flow: :left, length: 2, period: 6 },
      Stream { marks: "a", side: :cage, flow: :down, length: 2, period: 7 },
      Stream { marks: "b", side: :cage, flow: :up, length: 3, period: 6 },
      Stream { marks: "c", side: :cage, flow: :down, length: 5, period: 6 },
      Stream { marks: "^", side: :garden, flow: :up, length: 1, period: 6 },
    ],
  ),
}
