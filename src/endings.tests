// What a copy draws once a count or an `until` has ended it.
import server/scenarios { CommandResult, run_command }
import ./drawings { limits_reached, xs }
import ./expand { Tally, expand }
import ./limits { Limits }
import ./machine { with_sketch }
import ./parse { parse }

test "a copy that ends draws its ending, with its own place, paint and order" {
  motif = `motif a { circle; a move 1 0 opacity 0.5 blend red 0.5; circle move 9 0 }`
  marks = expand(parse("a generations 2; {motif} ending \{ square }"), 1, Limits()).marks
  expect marks.map(mark => mark.placement.frame.origin.x) == [0.0, 1.0, 2.0, 10.0, 9.0]
  expect marks[2].shape.form != :circle and marks[2].depth == 3
  expect marks[2].placement
    == expand(parse("a generations 3; {motif}"), 1, Limits()).marks[2].placement
}

test "an ending isn't drawn where a copy is too small or too deep, or if nothing ends it" {
  motif = `motif a { circle; a scale 0.5 } ending { square move 1 0 scale 999 }`
  expect xs("a; {motif}") == [0.0, 0.0]
  expect xs("a generations 2; {motif}", Limits(depth: 2)) == [0.0, 0.0]
  expect xs("a generations 11; {motif}") == [0.0, 0.0]
}

test "a speck is followed to a large ending, by whichever count it might take" {
  motif = `motif a { a scale 0.1 } ending { b }; motif b { circle scale 1e6 }`
  expect xs("a generations 6; {motif}").size == 1
  expect xs("repeat 99 \{ c }; motif c \{ a generations 6..9 }; {motif}").size > 9
}

test "an ending is followed to a motif that surely grows" {
  text = `a scale 1e-9 generations 2; motif a { a } ending { b }; motif b { circle; b scale 2 }`
  expect limits_reached(text) == [(:range, "b")]
}

test "an ending that a long count shrinks past any float is too small, and not shapeless" {
  text = `a generations 1000; motif a { a scale 1/3 } ending { circle }`
  expect expand(parse(text), 1, Limits()).tallies[0] == Tally { too_small: 1 }
}

test "the shape limit keeps a large ending that's behind small shapes" {
  text = `repeat 9 { circle scale 5 }; a generations 3; motif a { circle; a move 1 0 } ending { circle scale 9 }`
  expect xs(text, Limits(shapes: 1)) == [3.0]
}

test "an until draws the endings that a long count makes too small" {
  motif = `motif a { repeat 2 { a scale 1/2 } } ending { circle }`
  expect xs("a scale 16 generations 9; {motif}").size == 0
  expect xs("a scale 16 generations 9 until 2; {motif}").size == 16
  expect xs("b; motif b \{ a scale 16 until 2 }; {motif}").size == 16
}

test "an until has to suit its ending's size" {
  motif = `motif a { a scale 0.7 } ending { circle scale 0.2 }`
  expect xs("a scale 100 until 2; {motif}").size == 0
  expect xs("a scale 100 until 10; {motif}").size == 1
}

test "a tree has a leaf at each tip" with scenarios {
  text = """
    tree generations 3 scale 100
    motif tree \{
      line 0,0 0,1
      repeat 2 mirror \{ tree move 0 1 turn 25 scale 0.7 }
    } ending \{ leaf: circle color green }
    """

  with_sketch(text, () => {
    expect run_command("in -o out.svg") == CommandResult {
      stdout: """
        Seed 1: 15 shapes on a canvas of 800 by 800

        the page: 0 shapes of its own, 15 in all
          tree  1 drawn

        motif tree: 15 copies down to depth 4, 15 shapes of its own, 15 in all
          line            7 drawn
          repeat          7 drawn
            tree          6 drawn, 8 ended
          ending          8 drawn
            leaf: circle  8 drawn

        """,
    }
  })
}

test "an ending is a copy of its motif for the depth limit" with scenarios {
  text = """
    tree generations 3 scale 100
    motif tree \{
      line 0,0 0,1
      repeat 2 mirror \{ tree move 0 1 turn 25 scale 0.7 }
    } ending \{ leaf: circle color green }
    """

  with_sketch(text, () => {
    expect run_command("in -o out.svg --max-depth 3") == CommandResult {
      stdout: """
        Seed 1: 7 shapes on a canvas of 800 by 800

        the page: 0 shapes of its own, 7 in all
          tree  1 drawn

        motif tree: 7 copies down to depth 3, 7 shapes of its own, 7 in all
          ! reached the depth limit of 3 (--max-depth)
          line            7 drawn
          repeat          7 drawn
            tree          6 drawn, 8 cut off by a limit
          ending          not reached
            leaf: circle  not reached

        """,
      stderr: "warning: motif tree reached the depth limit of 3 (--max-depth)\n",
    }
  })
}

test "each stage of the Koch curve is drawn by its endings alone" with scenarios {
  text = """
    first: koch move -300 200 scale 600 generations 0
    second: koch move -300 -50 scale 600 generations 1
    third: koch move -300 -300 scale 600 generations 2
    motif koch \{
      a: koch scale 1/3
      b: koch move 1/3 0 turn 60 scale 1/3
      c: koch move 1/3 0 turn 60 move 1/3 0 turn -120 scale 1/3
      d: koch move 2/3 0 scale 1/3
    } ending \{ a: line 0,0 1,0 pen 0.02 }
    """

  with_sketch(text, () => {
    expect run_command("in -o out.svg") == CommandResult {
      stdout: """
        Seed 1: 21 shapes on a canvas of 800 by 800

        the page: 0 shapes of its own, 21 in all
          first: koch   1 ended
          second: koch  1 drawn
          third: koch   1 drawn

        motif koch: 27 copies down to depth 3, 21 shapes of its own, 21 in all
          a: koch    1 drawn, 5 ended
          b: koch    1 drawn, 5 ended
          c: koch    1 drawn, 5 ended
          d: koch    1 drawn, 5 ended
          ending     21 drawn
            a: line  21 drawn

        """,
    }
  })
}

test "two motifs share a count, and an ending can start another" with scenarios {
  text = """
    long generations 4 scale 300
    motif long \{ long scale 0.6; short move 0.6 0 scale 0.4 } ending \{ square }
    motif short \{ long } ending \{ bud generations 2 }
    motif bud \{ circle; bud move 0 1 scale 1/2 }
    """

  with_sketch(text, () => {
    expect run_command("in -o out.svg") == CommandResult {
      stdout: """
        Seed 1: 11 shapes on a canvas of 800 by 800

        the page: 0 shapes of its own, 11 in all
          long  1 drawn

        motif long: 12 copies down to depth 5, 5 shapes of its own, 11 in all
          long      4 drawn, 3 ended
          short     4 drawn, 3 ended
          ending    5 drawn
            square  5 drawn

        motif short: 7 copies down to depth 5, 0 shapes of its own, 10 in all
          long    2 drawn, 2 ended
          ending  3 drawn
            bud   3 drawn

        motif bud: 6 copies down to depth 7, 6 shapes of its own, 6 in all
          circle  6 drawn
          bud     3 drawn, 3 ended

        """,
    }
  })
}

test "an ending that leads back to its motif is shown as a mistake" with scenarios {
  text = """
    tree generations 3 scale 100
    motif bud \{ circle; tree scale 0.1 }
    motif tree \{ line 0,0 0,1; tree move 0 1 scale 0.7 } ending \{ bud }
    """

  with_sketch(text, () => {
    expect run_command("in -o out.svg") == CommandResult {
      exit_code: 1,
      stderr: "in:3:54: this ending leads back to its own motif, `tree`\n",
    }
  })
}
