import ./drawings { xs }

test "marks are in source order, though larger motifs are expanded first" {
  text = """
    dot move 1 0
    circle move 2 0
    pair move 3 0 scale 100
    motif dot \{ circle }
    motif pair \{ dot; circle move 0.01 0 }
    """
  expect xs(text) == [1.0, 2.0, 3.0, 4.0]
}

test "a motif is drawn under or over its own copies, as it's written" {
  expect xs(`a; motif a { circle; a move 1 0 }`, Limits(depth: 3)) == [0.0, 1.0, 2.0]
  expect xs(`a; motif a { a move 1 0; circle }`, Limits(depth: 3)) == [2.0, 1.0, 0.0]
}

test "a repeat's steps add up, and what follows its braces places it as a whole" {
  expect xs(`repeat 3 move 10 0 { circle; circle move 1 0 } move 100 0`)
    == [100.0, 101.0, 110.0, 111.0, 120.0, 121.0]
  expect xs(`repeat 4 turn 90 { circle move 5 0 }`) == [5.0, 0.0, -5.0, 0.0]
  expect xs(`repeat 2 mirror { { circle move 5 0 } scale 2 }`) == [10.0, -10.0]
  expect xs(`repeat 0 { circle }`) == []
}
