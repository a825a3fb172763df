// Finds out whether a column only seems redundant because a wild value has drowned the others.

part of autoregression

// Values are wild if they're over this many times as far from the median as all the rest.
const wild_ratio = 1e6

// At most one value in this many is wild. Otherwise, a computed wave's peaks would be, beside the
// rounding that it has for zeros.
const periods_per_wild_value = 5

// The wildest value of a series or an input, and how far from the median its tame ones reach.
type Wild { wildest: Observation, reach: F64 }

fn Wild.of(name: Str, scaled: [F64]) -> Wild? {
  distances = scaled.map(value => value.abs()).sorted()
  for at in scaled.size - scaled.size.ceil_div(periods_per_wild_value)..scaled.size {
    reach = distances[at - 1]
    if reach > 0.0 and distances[at] > wild_ratio * reach {
      period = try scaled.find_max_by(value => value.abs())
      return Wild { wildest: Observation { series: name, period }, reach }
    }
  }

  none
}

// Returns the wild value that makes the column at this place seem redundant, if there's one to
// blame.
fn Dataset.wild_cause(self, regression: Regression, redundant: Size) -> Observation? {
  proved require @can_reach(regression.columns, regression.rows.first)

  wilds = @wilds_in(regression.columns[..=redundant])
  suspect = try prime_suspect(wilds, regression.triangle.regress(redundant, redundant) + [1.0])
  if @stays_redundant(regression, redundant, wilds) { none } else { suspect.wildest }
}

// Returns what's wild in the series or input of each column, if anything is.
fn Dataset.wilds_in(self, columns: [Column]) -> List<Wild?> {
  of_inputs = @known.inputs.map(input => Wild.of(input.name, input.scaled))
  of_series = List.filled_by(@order.size, at => Wild.of(@order[at], @scaled[at]))
  columns.map(column => match column.source {
    :known(:input(input, _)) => of_inputs[input]
    :known(_) => none
    :series(series, _) => of_series[series]
  })
}

// Of the columns that have a wild value, picks the one that weighs most in what cancels.
fn prime_suspect(wilds: [Wild?], weights: [F64]) -> Wild? {
  suspects = List.filled_by(wilds.size, at => at).filter(at => wilds[at] is not none)
  wilds[try suspects.max_by(at => weights[at].abs())]
}

// Whether the same column is still the first to be redundant once the wild values are tamed.
// `wilds` is about the columns up to and including that one.
fn Dataset.stays_redundant(self, regression: Regression, redundant: Size, wilds: [Wild?]) -> Bool {
  proved require @can_reach(regression.columns, regression.rows.first)

  columns = regression.columns[..=redundant]
  units = wilds.map(wild => wild?.reach else 1.0)
  tamed = @factor_tamed(columns, regression.rows.first, units) else return false
  centers = List.filled_by(columns.size, at => columns[at].scale.center / units[at])
  first_redundant(tamed, centers, regression.rows) == redundant
}

// Returns the triangle of these columns, each in its unit. Each row is shrunk until none of
// its values is over 1. That takes away a wild value's sway, and leaves what's exact still exact.
//
// Shrunk rows can be alike, so it's none if the others are too few to tell the columns apart.
fn Dataset.factor_tamed(self, columns: [Column], first: Size, units: [F64]) -> Triangle? {
  proved require @can_reach(columns, first)

  var triangle = Triangle(units.size), tame_rows = 0
  for start in first..@periods by block_rows {
    var block = @block(columns, start, min(start + block_rows, @periods))
    for row in 0..block[0].size {
      var share = 1.0
      for at, unit in units { share = min(share, unit / block[at][row].abs()) }
      for at, unit in units { block[at][row] = block[at][row] * share / unit }
      if share > 1.0 / wild_ratio { tame_rows += 1 }
    }

    triangle.absorb(block)
  }

  if tame_rows < units.size { return none }
  triangle
}
