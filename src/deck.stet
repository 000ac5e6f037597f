// The cards that come with the toy, from easiest to hardest, each written as a card file.
//
// A bridge's twigs flow against the way that it's first crossed, or the bird could walk along on
// one twig, and never touch the spin.
import ./card { Card }
import ./card_file

// A mistake in one of the files stops the build.
pub const cards: List<Card> =
  files.map(file => card_file.parse(file) catch e { panic("{e.reason}") })

pub const files: List<Text> = [
  passing_twig,
  sliding_bars,
  bridge_and_bars,
  updraft,
  pinwheel,
  afterimage_cage,
]

const passing_twig = """
  name The Passing Twig
  hint Spin faster with X, until the twigs smear into a bridge.
  spin 2
  string 12000
  stream < garden left 2 6
  stream > garden right 2 7
  card
  ......................................
  ......................................
  ...................o..................
  ......................................
  ......................................
  ..o........o..............o...........
  =====>>>>>>>>>>>>>>>>>>>>>>>>>>>......
  ===...................................
  ==...............................o....
  =...............................====..
  =.....................................
  =.....................................
  =.@..........o...........o.........o..
  ======<<<<<<<<<<<<<<<<<<<<<<<<<<======
  =====............................=====
  ===................................===
  ==..................................==
  ==..................................==
  """

const sliding_bars = """
  name The Sliding Bars
  hint These walls are only smeared bars. Spin slower with Z, and gaps will open.
  spin 16
  string 6000
  stream a cage down 3 8
  stream b cage up 4 7
  stream c cage down 4 6
  card
  .............############.............
  .......#######.....b....#######.......
  ...#####.a.........b........c.#####...
  ####.....a.........b........c.....####
  .........a.........b........c.........
  .........a.........b........c.........
  .........a....o....b....o...c..o......
  .........a.........b..======c====.....
  .........a.........b........c.........
  .........a.........b........c.........
  .........a....o....b........c.......o.
  .........a..=====..b..====..c....=====
  .........a.........b........c.........
  .........a.........b........c.........
  ..@...o..a.........b...o....c.........
  ######################################
  ..##################################..
  .###..............................###.
  """

const bridge_and_bars = """
  name Bridge and Bars
  hint Spin fast for the bridges, and slowly for the bars.
  spin 6
  string 10000
  stream < garden left 2 6
  stream > garden right 2 7
  stream v cage down 4 7
  stream ^ cage up 4 6
  card
  #####^..........................v.....
  .....^..........................v.....
  .....^..........................v.....
  .....^..........................v.....
  .....^..........................v.....
  .o...^........o........o........vo....
  ========>>>>>>>>>>>>>>>>>>>>>>======..
  ====............................v.....
  ==..............................v.....
  ................................v==...
  ................................v.....
  ................................v...o.
  ................................v..===
  ................................v.....
  .@..........o.........o.........v...o.
  =====<<<<<<<<<<<<<<<<<<<<<<<<<========
  ====............................======
  ===...............................====
  """

const updraft = """
  name The Updraft
  hint Rising twigs are a lift if you spin slowly, and a pillar if you spin fast.
  spin 10
  string 10000
  stream ^ garden up 1 5
  stream < garden left 2 7
  stream s cage right 1 8
  stream v cage down 3 6
  card
  ......................................
  ......................................
  ......o..............o................
  .....^^^.......o.<<<<<<<<.o...........
  .....^^^......<<<........<<<..........
  .o...^^^....<<..............<<....o...
  =====^^^==<<..................<<====..
  .....^^^=.............................
  .....^^^=.............................
  .....^^^=.............................
  .....^^^=......####################...
  .....^^^=......#..................v...
  .....^^^=......#..................v...
  .....^^^.......#..........o.......v...
  .....^^^.......#..ssssssssssssssssv...
  .@...^^^.......#o.ssssssssssssssssv.o.
  =========......#######################
  =======..........###################..
  """

const pinwheel = """
  name The Pinwheel
  hint Spin fast to climb over the wheel, and slowly to get between its spokes.
  spin 4
  string 10000
  stream < garden left 2 8
  stream w cage around:28,10 2 6
  card
  ......................................
  ...........................o..........
  .........................wwwww........
  .....................o.wwwwwwwww.o....
  ......................wwwwwwwwwww.....
  .....................wwwwwwwwwwwww....
  .....................wwwwwwwwwwwww....
  ....................wwwww.....wwwww...
  ....................wwwww.....wwwww...
  .@......o....o......wwwww..o..wwwww.o.
  ===<<<<<<<<<<<<<<<==wwwww.###.wwwww===
  ==..................wwwww.....wwwww.==
  ==...................wwwwwwwwwwwww..==
  =....................wwwwwwwwwwwww...=
  =.....................wwwwwwwwwww....=
  =......................wwwwwwwww.....=
  =........................wwwww.......=
  =....................................=
  """

const afterimage_cage = """
  name The Afterimage Cage
  hint One spin keeps the bridge whole and the first bars open. Find it.
  spin 16
  string 10000
  stream < garden left 2 6
  stream a cage down 2 7
  stream b cage up 3 6
  stream c cage down 5 6
  stream ^ garden up 1 6
  card
  ..................##..................
  ..............##########..............
  ...........####c......c####...........
  .........###...c...o..c...###.........
  .........a.....c......c.....b........o
  .........a.....c......c.....b....^^^==
  .........a.....c..o...c.....b....^^^==
  .........a...============...b....^^^==
  .........a..................b....^^^==
  .........a..................b....^^^==
  .........ao................ob....^^^==
  .........a==.....====.....==b==..^^^==
  .........a..................b....^^^==
  .........a..................b....^^^==
  .@....o..a....o........o....b..o.^^^==
  ===<<<<<<<<<<<<<<<<<<<<<<<<<<<========
  ==...............................=====
  ==..................................==
  """
