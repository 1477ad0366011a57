// Where counts and `until`s end a motif's family.
import server/scenarios { CommandResult, run_command }
import ./drawings { limits_reached, xs }
import ./expand { Tally, expand }
import ./limits { Limits }
import ./machine { with_sketch }
import ./parse { parse }

test "a count allows that many copies, and its end reaches no limit" {
  count = each(0, 1, 2, 1000)
  text = "a generations {count}; motif a \{ circle; a move 1 0 }"
  expect xs(text) == List.filled_by(count, at => F64(at)) and limits_reached(text) == []
  expect limits_reached(`a generations 1; motif a { circle; a scale 1e9 scale 1e9 }`) == []
}

test "a count governs a whole family, and no other" {
  expect xs(`a generations 3; motif a { circle; b move 1 0 }; motif b { circle; a move 1 0 }`)
    == [0.0, 1.0, 2.0]
  expect xs(`a generations 1; motif a { b }; motif b { circle; b move 1 0 }`, Limits(depth: 4))
    == [0.0, 1.0, 2.0]
  expect xs(`a generations 1; motif a { circle; b }; motif b { circle; repeat 0 { a } }`).size == 1
}

test "a named branch that joins two families changes how far a count reaches" with scenarios {
  text = """
    a generations 2 scale 64
    motif a \{ circle; b scale 1/2 }
    motif b \{ square; b scale 1/2; back: repeat 0 \{ a } }
    """

  with_sketch(text, () => {
    expect run_command("in -o out.svg") == CommandResult {
      stdout: """
        Seed 1: 2 shapes on a canvas of 800 by 800

        the page: 0 shapes of its own, 2 in all
          a  1 drawn

        motif a: 1 copy down to depth 1, 1 shape of its own, 2 in all
          circle  1 drawn
          b       1 drawn

        motif b: 1 copy down to depth 2, 1 shape of its own, 1 in all
          square        1 drawn
          b             1 ended
          back: repeat  1 drawn
            a           not reached

        """,
    }
  })

  expect xs(text.replace(`; back: repeat 0 { a }`, "")).size == 8
}

test "of several counts, the first to run out ends a copy" {
  (outer, inner) = (each(1..5), each(0..5))
  expect xs("a generations {outer}; motif a \{ circle; a generations {inner} }").size
    == min(outer, 1 + inner)
}

test "each copy of a branch takes its own count from a range" {
  motif = `motif a { circle; a }`
  all = xs("repeat 99 move 1 0 \{ a generations 1..3 }; {motif}")
  expect Set.of(all.map(x => all.count(other => other == x))) == Set.of([1, 2, 3])
  expect xs("repeat 99 alike \{ a generations 1..3 }; {motif}").size % 99 == 0
}

test "a counted motif is followed just when it could be seen within its count" {
  way = each(
    "a scale 2",
    `choose { a scale 2 }`,
    `repeat 1 { a scale 2 }`,
    "a scale 2 generations 9",
  )
  motif = "motif a \{ circle; {way} }"
  expect xs("a scale 1/64 generations 6; {motif}").size == 1
  expect expand(parse("a scale 1/64 generations 5; {motif}"), 1, Limits()).tallies[0]
    == Tally { too_small: 1 }
}

test "a shrinking motif or repeat that holds a counted spiral ends by itself" {
  page = each("vine", `repeat 1e9 scale 1/2 { curl generations 3 }`)
  text = """
    {page}
    motif vine \{ curl generations 3; vine scale 1/2 }
    motif curl \{ circle; curl scale 2 }
    """
  expect xs(text).size == 3 + 3 + 2 + 1 and limits_reached(text) == []
}

test "a counted motif is followed to one that surely grows, if that's within its count" {
  motifs = `motif a { b }; motif b { a; spiral }; motif spiral { circle; spiral scale 2 }`
  expect limits_reached("a scale 1e-9 generations 2; {motifs}") == [(:range, "spiral")]
  expect expand(parse("a scale 1e-9 generations 1; {motifs}"), 1, Limits()).tallies[0]
    == Tally { shapeless: 1 }
}

test "rounding doesn't decide whether a long count is too thin to follow" {
  motif = `motif a { circle; a stretch 1 10 }`
  expect xs("a stretch 1 1e-30 generations 31; {motif}").size == 4
  flat = "\{ a turn 20 generations 99 } turn {each(0..90)} stretch 0 1 turn 7; {motif}"
  expect xs(flat) == [] and limits_reached(flat) == []
}

test "a fern's side shoots end by their own count or the fern's" with scenarios {
  text = """
    fern generations 4 scale 100
    motif fern \{
      stem: line 0,0 0,1
      side: fern generations 2 move 0 1 turn 60 scale 0.5
      tip: fern move 0 1 scale 0.8
    }
    """

  with_sketch(text, () => {
    expect run_command("in -o out.svg") == CommandResult {
      stdout: """
        Seed 1: 11 shapes on a canvas of 800 by 800

        the page: 0 shapes of its own, 11 in all
          fern  1 drawn

        motif fern: 11 copies down to depth 4, 11 shapes of its own, 11 in all
          stem: line  11 drawn
          side: fern  5 drawn, 6 ended
          tip: fern   5 drawn, 6 ended

        """,
    }
  })
}

test "a counted spiral can start too small to see, and a vine of them ends by itself"
    with scenarios {
  text = """
    spiral scale 0.4 generations 120
    maybe scale 0.1 generations 6
    vine scale 3
    motif spiral \{ circle; spiral move 1 0 turn 30 scale 1.05 }
    motif maybe \{ circle; choose \{ maybe move 1 0 scale 2 } }
    motif vine \{ curl generations 3; vine move 1 0 scale 1/2 }
    motif curl \{ circle; curl move 1 0 scale 2 }
    """

  with_sketch(text, () => {
    expect run_command("in -o out.svg --max-depth 120") == CommandResult {
      stdout: """
        Seed 1: 130 shapes on a canvas of 800 by 800

        the page: 0 shapes of its own, 130 in all
          spiral  1 drawn
          maybe   1 drawn
          vine    1 drawn

        motif spiral: 120 copies down to depth 120, 115 shapes of its own, 115 in all
          circle  115 drawn, 5 too small
          spiral  119 drawn, 1 ended

        motif maybe: 6 copies down to depth 6, 3 shapes of its own, 3 in all
          circle   3 drawn, 3 too small
          choose   6 drawn
            maybe  5 drawn, 1 ended

        motif vine: 5 copies down to depth 5, 0 shapes of its own, 12 in all
          curl  5 drawn
          vine  4 drawn, 1 too small

        motif curl: 15 copies down to depth 8, 12 shapes of its own, 12 in all
          circle  12 drawn, 3 too small
          curl    10 drawn, 5 ended

        """,
    }
  })
}

test "a counted tree with no ending has last repeats with no shapes" with scenarios {
  text = """
    tree generations 3 scale 100
    motif tree \{
      line 0,0 0,1
      repeat 2 mirror \{ tree move 0 1 turn 25 scale 0.7 }
    }
    """

  with_sketch(text, () => {
    expect run_command("in -o out.svg") == CommandResult {
      stdout: """
        Seed 1: 7 shapes on a canvas of 800 by 800

        the page: 0 shapes of its own, 7 in all
          tree  1 drawn

        motif tree: 7 copies down to depth 3, 7 shapes of its own, 7 in all
          line    7 drawn
          repeat  3 drawn, 4 with no shapes
            tree  6 drawn

        """,
    }
  })
}

test "at exactly an until's size a copy goes on, however it's turned or stretched" {
  size = each("scale 81", "stretch 81 1", "stretch 1 -81")
  text = "a until 9 {size} turn {each(0..90)}; motif a \{ circle; a turn 17 scale 1/3 }"
  expect xs(text).size == 3
  expect xs(text.replace("until 9", "until 9.000001")).size == 2
}

test "the largest until around a copy ends it, within its family alone" {
  (outer, inner) = each((4, 1), (1, 4))
  expect xs("a scale 16 until {outer}; motif a \{ circle; a scale 1/2 until {inner} }").size == 3
  expect xs(`a scale 16 until 16; motif a { b }; motif b { circle; b scale 1/2 }`).size == 6
}

test "a motif that surely grows is followed under an until, to its shapes or its endings" {
  expect limits_reached(`a scale 0.01 until 0.001; motif a { circle; a scale 2 }`)
    == [(:range, "a")]
  text = `a scale 0.01 until 0.001; motif a { a scale 2; choose { a scale 0 } } ending { circle }`
  expect limits_reached(text) == [(:range, "a")]
}

test "the words for ends can still name motifs and branches" {
  name = each("ending", "until", "generations")
  motif = "motif {name} \{ {name}: circle; {name} move 1 0 scale 1/2 }"
  expect xs("{motif}\n{name}\n{name} scale 1/2; {name}") == [0.0, 1.0, 0.0, 0.0, 1.0]
  expect xs("{motif} ending \{ square }; {name} until 1 generations 1") == [0.0, 1.0]
}

test "an until ends each tile by its size, unless a count does first" with scenarios {
  text = """
    even: tile turn 17 scale 81 until 27
    few: tile move 200 0 scale 81 until 27 generations 2
    flat: tile move -200 0 stretch 27 1 until 27
    motif tile \{
      third: tile turn 40 scale 1/3
      half: tile move 1/2 0 scale 1/2
      most: tile move 0 1/2 scale 3/4
    } ending \{ square }
    """

  with_sketch(text, () => {
    expect run_command("in -o out.svg") == CommandResult {
      stdout: """
        Seed 1: 29 shapes on a canvas of 800 by 800

        the page: 0 shapes of its own, 29 in all
          even: tile  1 drawn
          few: tile   1 drawn
          flat: tile  1 drawn

        motif tile: 42 copies down to depth 5, 29 shapes of its own, 29 in all
          third: tile  2 drawn, 11 ended
          half: tile   3 drawn, 10 ended
          most: tile   5 drawn, 8 ended
          ending       29 drawn
            square     29 drawn

        """,
    }
  })
}
