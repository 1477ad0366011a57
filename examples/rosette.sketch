// Twelve petals, and inside them a smaller rosette. There's no chance in this one.
background #fbf7ef

rosette scale 380 color #14505c

motif rosette {
  petals: repeat 12 turn 30 {
    circle move 0 0.72 stretch 0.3 0.56
    circle pen 0.03 move 0 0.72 stretch 0.2 0.44 color #fbf7ef
  }
  heart: rosette turn 15 scale 0.74 blend #ff9f43 0.22
}
