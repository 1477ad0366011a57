import server/scenarios { CommandResult, run_command }
import ./drawings { outline_of }
import ./machine { with_sketch }

test "an outline lists each motif, and what became of each branch" {
  text = """
    square scale 100
    tree scale 4
    motif tree \{
      trunk: line 0 0 0 1
      fork: repeat 2 mirror \{ tree scale 0.5 }
      choose \{
        leaf
        0 bud: \{ circle }
      }
    }
    motif leaf \{ circle scale 0.25; blank }
    motif blank \{ nothing }
    motif spare \{ circle }
    """
  expect outline_of(text) == """
    Seed 1: 19 shapes on a canvas of 800 by 800

    the page: 1 shape of its own, 19 in all
      square  1 drawn
      tree    1 drawn

    motif tree: 15 copies down to depth 4, 15 shapes of its own, 18 in all
      trunk: line   15 drawn
      fork: repeat  7 drawn, 8 too small
        tree        14 drawn
      choose        15 drawn
        leaf        3 drawn, 12 too small
        bud: group  not reached
          circle    not reached

    motif leaf: 3 copies down to depth 3, 3 shapes of its own, 3 in all
      circle  3 drawn
      blank   3 with no shapes

    motif blank: not drawn

    motif spare: not drawn

    """
}

test "an outline shows where a limit was reached" {
  expect outline_of(`a; motif a { circle; left: a; right: a }`, Limits(shapes: 2)) == """
    Seed 1: 2 shapes on a canvas of 800 by 800

    the page: 0 shapes of its own, 2 in all
      a  1 drawn

    motif a: 3 copies down to depth 2, 2 shapes of its own, 2 in all
      ! reached the shape limit of 2 (--max-shapes)
      circle    2 drawn, 1 cut off by a limit
      left: a   1 drawn, 2 cut off by a limit
      right: a  1 drawn, 2 cut off by a limit

    """
}

test "what comes after the last step is cut off, and isn't passed over as not reached" {
  limits = Limits { shapes: 9, depth: 9, steps: 5 }
  expect outline_of(`dots: repeat 3 { circle }; frame: { square }`, limits) == """
    Seed 1: 2 shapes on a canvas of 800 by 800

    the page: 2 shapes of its own, 2 in all
      ! reached the 5 steps that the shape limit allows (--max-shapes)
      dots: repeat  1 cut short by a limit
        circle      2 drawn
      frame: group  1 cut off by a limit
        square      not reached

    """
}

test "a repeat that shrinks is drawn until it's too small" {
  expect outline_of(`repeat 1e9 scale 0.5 { circle scale 4 }`) == """
    Seed 1: 4 shapes on a canvas of 800 by 800

    the page: 4 shapes of its own, 4 in all
      repeat    1 drawn until too small
        circle  4 drawn

    """
}

test "a repeat is too small from the start, or drawn until it is" with scenarios {
  text = """
    ring scale 150
    motif ring \{
      repeat 36 turn 10 \{ circle move 1 0 scale 0.05 }
      repeat 2 mirror \{ ring move 1/2 0 scale 0.4 }
    }
    tail: repeat 100 scale 1/2 \{ square scale 16 }
    """

  with_sketch(text, () => {
    expect run_command("in -o out.svg") == CommandResult {
      stdout: """
        Seed 1: 258 shapes on a canvas of 800 by 800

        the page: 6 shapes of its own, 258 in all
          ring          1 drawn
          tail: repeat  1 drawn until too small
            square      6 drawn

        motif ring: 7 copies down to depth 3, 252 shapes of its own, 252 in all
          repeat    7 drawn
            circle  252 drawn
          repeat    3 drawn, 4 too small
            ring    6 drawn

        """,
    }
  })
}

test "a repeat of up to 8 motif copies counts each one that's too small" with scenarios {
  text = """
    circle scale 9
    eight: repeat 8 turn 40 \{ speck }
    nine: repeat 9 turn 40 \{ speck }
    motif speck \{ circle stretch 4 1 stretch 1/4 1 scale 0.3 }
    """

  with_sketch(text, () => {
    expect run_command("in -o out.svg") == CommandResult {
      stdout: """
        Seed 1: 1 shape on a canvas of 800 by 800

        the page: 1 shape of its own, 1 in all
          circle         1 drawn
          eight: repeat  1 drawn
            speck        8 too small
          nine: repeat   1 too small
            speck        not reached

        motif speck: not drawn

        """,
    }
  })
}
