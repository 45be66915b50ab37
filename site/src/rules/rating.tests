test "each quarter of the target earns a star" {
  expect [0, 2, 3, 5, 6, 9, 11, 12, 99].map(points => stars_for(points, 12))
    == [1, 1, 2, 2, 3, 4, 4, 5, 5]
}

test "each eight points of backtracking past a fifth costs a star" {
  expect [0, 20, 21, 28, 29, 36, 37, 44, 45, 90].map(stars_for_ease)
    == [5, 5, 4, 4, 3, 3, 2, 2, 1, 1]
}

test "each figure is held to its own target" {
  tally = Tally { anticipation: 10, shortcuts: 6, steps: 10, retraced: 4 }
  rating = rate(tally, Hopes { anticipation: 20, shortcuts: 8 }, false)
  expect rating == Rating { anticipation: 3, shortcuts: 4, backtracking: 2 } and rating.total() == 9
}

test "the share that's retraced is rounded down before it's judged, as How to play says" {
  hopes = Hopes { anticipation: 1, shortcuts: 1 }
  expect rate(Tally { steps: 24, retraced: 5 }, hopes, false).backtracking == 5
  expect rate(Tally { steps: 19, retraced: 4 }, hopes, false).backtracking == 4
}

expect Tally {}.retraced_percent() == 0
