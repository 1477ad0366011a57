// A grid of tiles, each of which is a plain figure or four smaller tiles.
background #f2ead9

grid: repeat 4 move 0 1 {
  repeat 4 move 1 0 { tile }
} scale 180 move -1.5 -1.5

motif tile {
  choose {
    4 split: repeat 4 turn 90 { tile move 1/4 1/4 scale 1/2 }
    10 plain: {
      ground: choose {
        2 navy: square color #1f3a5f
        2 red: square color #d94f30
        1 gold: square color #eeb23a
      }
      figure: choose {
        disc: circle scale 0.8
        ring: circle pen 0.25 scale 0.6
        wedge: polygon -0.5,-0.5 0.5,-0.5 -0.5,0.5
        bars: repeat 3 move 0 0.3 { square move 0 -0.3 stretch 0.8 0.14 }
      } color #f2ead9
    } scale 0.96
  }
}
