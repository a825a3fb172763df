test "series of any size are scaled to between -2 and 2" {
  (low, high) = each((0.0, 5e-324), (1e9, 1e9 + 1.0), (-1e300, 0.0), (-1.7e308, 1.7e308))
  dataset = Dataset([Series { name: "a", values: [low, high, high, low] }], ["a"])
  expect dataset.scaled[0].all(value => 0.5 <= value.abs() <= 2.0)
}

test "each criterion makes its own choice, and the default is BIC's" {
  candidates: List<Candidate> = [
    Candidate { lag: 0, aic: 3.0, bic: 1.0, hannan_quinn: 2.0 },
    Candidate { lag: 1, aic: 2.0, bic: 2.0, hannan_quinn: 1.0 },
    Candidate { lag: 2, aic: 1.0, bic: 3.0, hannan_quinn: 3.0 },
  ]

  comparison = LagComparison { rows: Rows { first: 2, count: 9 }, candidates }
  expect comparison.best() == 0
  expect comparison.best(:bic) == 0
  expect comparison.best(:hannan_quinn) == 1
  expect comparison.best(:aic) == 2
}

test "a tie goes to the shorter lag" {
  scores = [2.0, 1.0, 1.0]
  candidates =
    List.filled_by(3, lag => Candidate { lag, aic: 0.0, bic: scores[lag], hannan_quinn: 0.0 })
  expect LagComparison { rows: Rows { first: 2, count: 9 }, candidates }.best(:bic) == 1
}
