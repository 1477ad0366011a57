type Neighbors = seeds | copies | names

fn quarter(dice: Dice) -> Int {
  (dice.roll() * 4.0).to_int() else panic("a roll is a number")
}

test "rolls are spread evenly, and neighbors aren't related" {
  neighbors = each(Neighbors.all)
  var squares = List.filled(16, 0)
  for n in 0..16_000 {
    (a, b) = match neighbors {
      :seeds => (Dice(n), Dice(n + 1))
      :copies => (Dice(7).for_copy(n), Dice(7).for_copy(n + 1))
      :names => (Dice(n).for_tag(Tag("a")), Dice(n).for_tag(Tag("b")))
    }

    squares[quarter(a) * 4 + quarter(b)] += 1
  }

  expect squares.all(count => 880 < count < 1120)  // That's four standard deviations.
}

test "the order of a path matters" (seed: Int) {
  expect Dice(seed).for_copy(1).for_copy(2) != Dice(seed).for_copy(2).for_copy(1)
}

test "an amount stays in its range" (seed: Int) {
  expect -2.0 <= Amount { low: -2.0, high: 3.0, tag: Tag("a") }.pick(Dice(seed)) <= 3.0
}

test "a count can be either end of its range" {
  picks = List.filled_by(50, seed => Count { low: 3, high: 5 }.pick(Dice(seed)))
  expect Set.of(picks) == Set.of([3, 4, 5])
}

test "alternatives are chosen in proportion to their weights" {
  weights = [1.0, 0.0, 6.0, 0.5, 2.5]
  alternatives = weights.map(weight => Odds { tag: Tag("{weight}"), weight })
  var wins = List.filled(weights.size, 0.0)
  for seed in 0..20_000 { wins[choose(alternatives, Dice(seed))] += 1.0 }
  for at, weight in weights {
    expected = weight * 2000.0
    expect (wins[at] - expected).abs() <= 4.0 * expected.sqrt()
  }
}
