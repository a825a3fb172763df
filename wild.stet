// Finds out whether a term only seems redundant because a wild value has drowned the others.

part of autoregression

// Values are wild if they're over this many times as far from the median as all the rest.
const wild_ratio = 1e6

// At most one value in this many is wild. Otherwise, a computed wave's peaks would be, beside the
// rounding that it has for zeros.
const periods_per_wild_value = 5

// The wildest value of a series or an input, and how far from the median its tame ones reach.
type Wild { wildest: Observation, reach: F64 }

fn Wild.of(name: Str, scaled: [F64]) -> Wild? {
  distances = scaled.map(value => value.abs()).sorted()
  for at in scaled.size - scaled.size.ceil_div(periods_per_wild_value)..scaled.size {
    reach = distances[at - 1]
    if reach > 0.0 and distances[at] > wild_ratio * reach {
      period = try scaled.find_max_by(value => value.abs())
      return Wild { wildest: Observation { series: name, period }, reach }
    }
  }

  none
}

// Returns the wild value that makes this column seem redundant, if there's one to blame.
fn Dataset.wild_cause(
  self,
  terms: [Term],
  triangle: Triangle,
  rows: Rows,
  column: Size,
) -> Observation? {
  proved require rows.first <= @periods and @can_reach(terms, rows.first)

  of_inputs = @known.inputs.map(input => Wild.of(input.name, input.scaled))
  of_series = List.filled_by(@order.size, at => Wild.of(@order[at], @scaled[at]))
  var wilds = @known.terms.map(term => if term is :input(at, _) { of_inputs[at] } else { none })
  wilds.extend(terms.map(term => of_series[term.series]))
  wilds.truncate(column + 1)

  // Of the columns that have one, the suspect is the one that weighs most in what cancels.
  weights = triangle.regress(column, column) + [1.0]
  suspects = List.filled_by(wilds.size, at => at).filter(at => wilds[at] is not none)
  suspect = try suspects.max_by(at => weights[at].abs())

  units = wilds.map(wild => wild?.reach else 1.0)
  subtracted = centers(@known, @scales, terms.size)
  tamed_centers = List.filled_by(column, at => subtracted[at] / units[at + 1])
  if @factor_tamed(terms, rows.first, units) is some(tamed) {
    if first_redundant(tamed, tamed_centers, rows) == column { return none }
  }

  wilds[suspect]?.wildest
}

// Returns the triangle of the first few columns, in these units. Each row is shrunk until none of
// its values is over 1. That takes away a wild value's sway, and leaves what's exact still exact.
//
// Shrunk rows can be alike, so it's none if the others are too few to tell the columns apart.
fn Dataset.factor_tamed(self, terms: [Term], first: Size, units: [F64]) -> Triangle? {
  proved require first <= @periods and @can_reach(terms, first)

  var triangle = Triangle(units.size), tame_rows = 0
  for start in first..@periods by block_rows {
    var block = @block(terms, start, min(start + block_rows, @periods))
    block.truncate(units.size)
    for row in 0..block[0].size {
      var share = 1.0
      for at, unit in units { share = min(share, unit / block[at][row].abs()) }
      for at, unit in units { block[at][row] = block[at][row] * share / unit }
      if share > 1.0 / wild_ratio { tame_rows += 1 }
    }

    triangle.absorb(block)
  }

  if tame_rows < units.size { return none }
  triangle
}
