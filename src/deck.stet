// The cards that come with the toy. sketch.stet explains the drawings.
import ./sketch { Stream }

pub const passing_twig = sketch.to_layout(
  """
    ......................................
    ......................................
    ......................................
    ......................................
    ......................................
    ..o.........o............o............
    ......<<<<<<<<<<<<<<<<<<<<<<<<<<......
    =====...........................======
    ==..................................==
    =....................................=
    =...............................===..=
    =....................................=
    =.@.........o............o.........o.=
    ======>>>>>>>>>>>>>>>>>>>>>>>>>>======
    =====............................=====
    ===................................===
    ==..................................==
    ==..................................==
    """,
  [
    Stream { marks: ">", side: :garden, flow: :right, length: 3, period: 7 },
    Stream { marks: "<", side: :garden, flow: :left, length: 3, period: 9 },
  ],
)
