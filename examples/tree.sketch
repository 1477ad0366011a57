// A tree in blossom. Change the blossom as you like, and the branches stay where they are.
background #f6f0e4

sun: circle move 190 190 scale 250 color #f3d9a4
oak: tree move 0 -340 scale 180 color #3b2a2a
ground: square move 0 -370 stretch 800 60 color #5d6b4a

motif tree {
  trunk: line 0,0 0,1 pen 0.14
  left: tree move 0 1 turn 12..38 scale 0.6..0.77 blend #7c8a52 0.12
  right: choose {
    9 fork: tree move 0 1 turn -38..-12 scale 0.6..0.77 blend #7c8a52 0.12
    1 bare: nothing
  }
  blossom: choose {
    2 flower: circle move 0 1 scale 0.25..0.45 color #e2557b blend #ffd9d0 0..0.8
    3 nothing
  }
}
