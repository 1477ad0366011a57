// A tree with a leaf at each tip. Give it another generation, and it keeps the branches it has.
background #eef4ea

tree generations 8 move 0 -340 scale 165 color #4a3526
ground: square move 0 -370 stretch 800 60 color #7d9460

motif tree {
  trunk: line 0,0 0,1 pen 0.12
  fork: repeat 2 mirror { tree move 0 1 turn 12..36 scale 0.68..0.82 }
} ending {
  leaf: circle move 0 0.7 stretch 0.8 1.6 color #2f7d3b blend #c9d94a 0..0.7 opacity 0.85
}
