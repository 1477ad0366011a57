// Six arms that are alike, each with mirrored twigs. Every seed gives another crystal.
background #10243e

flake: repeat 6 alike turn 60 { arm scale 108 } color #f2f9ff

motif arm {
  spine: line 0,0 0,1 pen 0.14
  twigs: repeat 2 alike mirror {
    arm move 0 0.6..1 turn 60 scale 0.15..0.5 blend #58b7e8 0.45
  }
  crystal: choose {
    2 nothing
    1 diamond: square pen 0.2 move 0 1 stretch 0.6 1 turn 45 scale 0.3..0.6
  }
  tip: arm move 0 1 scale 0.66..0.74
}
