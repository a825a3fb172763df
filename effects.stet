// Traces what one more unit of an input, in a single period, does to the series.

part of autoregression

// Returns how far one more unit of an input moves a series, starting with the period that has it.
pub fn Model.input_response(self, input: Str, series: Str, periods: Size) -> List<F64>
    fails Problem {
  claim if succeeds { result.size == periods and are_finite(result) }

  from = @known.input_position(input)
  to = position(@order, series)
  exponent = @scales[to].exponent - @known.inputs[from].scale.exponent
  @pulse(from, periods).map(moves => finite(moves[to].ldexp(exponent)))
}

// Returns the running totals of that response.
pub fn Model.cumulative_input_response(self, input: Str, series: Str, periods: Size) -> List<F64>
    fails Problem {
  claim if succeeds { result.size == periods and are_finite(result) }

  var totals = @input_response(input, series, periods)
  for period in 1..totals.size { totals[period] = finite(totals[period - 1] + totals[period]) }
  totals
}

// Returns how far one scaled unit of an input moves every series, by period and then by series.
fn Model.pulse(self, input: Int, periods: Size) -> List<List<F64>> {
  rows = List.filled_by(periods, period => {
    @known.terms.map(term => if term == :input(input, period) { 1.0 } else { 0.0 })
  })

  @drive(List.filled(@recent.size, 0.0), rows)
}

// An input's total effect on each series is its scaled total times 2^exponent. That's left until
// it's read, so that an input in tiny units can't cost the shocks their long-run effects.
type InputTotals { input: Text, scaled: List<F64>, exponents: List<Int> }

// Follows the pulse until it's past every delay. From there on, only feedback is left.
fn Model.input_totals(self, input: Int, lasting: [List<F64>]) -> InputTotals {
  moves = @pulse(input, @known.longest_delay + 1)
  var past = moves.reversed().flat_map(newest => newest)
  past.grow_to(@recent.size, 0.0)
  first = @known.terms.size
  state = @regression.triangle.coordinates(List.filled(first, 0.0) + past[..@recent.size])
  InputTotals {
    input: @known.inputs[input].name,
    scaled: List.filled_by(@order.size, series => {
      math.sum_of(moves, each => each[series]) + math.dot(state[first..], lasting[series])
    }),
    exponents: @scales.map(scale => scale.exponent - @known.inputs[input].scale.exponent),
  }
}

// Returns the total of a series' responses to one more unit of an input, over all time.
pub fn LongRun.input_effect(self, input: Str, series: Str) -> F64 fails Problem {
  claim if succeeds { result.is_finite() }

  totals = @inputs.first_where(each => each.input == input) else fail :unknown_input(input)
  at = position(@order, series)
  finite(totals.scaled[at].ldexp(totals.exponents[at]))
}
