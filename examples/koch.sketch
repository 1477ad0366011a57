// The Koch curve's stages, from one motif. It has no shapes of its own: only its ending draws.
canvas 640 920

straight: koch generations 0 move -270 410 scale 540
first: koch generations 1 move -270 200 scale 540
second: koch generations 2 move -270 0 scale 540
third: koch generations 3 move -270 -200 scale 540

// This one goes on until its lines are under 10 pixels long, however many generations that takes.
finest: koch until 10 move -270 -400 scale 540

motif koch {
  koch scale 1/3
  koch move 1/3 0 turn 60 scale 1/3
  koch move 1/3 0 turn 60 move 1/3 0 turn -120 scale 1/3
  koch move 2/3 0 scale 1/3
} ending { stroke: line 0,0 1,0 pen 0.04 color #1d3557 }
