// Traces what one more unit of an input, in a single period, does to the series.

part of autoregression

// Returns how far one more unit of an input moves a series, starting with the period that has it.
pub fn Model.input_response(self, input: Str, series: Str, periods: Size) -> List<F64>
    fails Problem {
  claim if succeeds { result.size == periods and are_finite(result) }

  from = @known.input_position(input)
  to = position(@order, series)
  exponent = @scales[to].exponent - @known.inputs[from].scale.exponent
  @pulse(from, periods).map(moves => finite(moves[to].ldexp(exponent)))
}

// Returns the running totals of that response.
pub fn Model.cumulative_input_response(self, input: Str, series: Str, periods: Size) -> List<F64>
    fails Problem {
  claim if succeeds { result.size == periods and are_finite(result) }

  var totals = @input_response(input, series, periods)
  accumulate(edit totals)
  refuse_overflow(totals)
  totals
}

// Returns how far one scaled unit of an input moves every series, by period and then by series.
fn Model.pulse(self, input: Int, periods: Size) -> List<List<F64>> {
  rows = List.filled_by(periods, period => {
    @known.terms.map(term => if term == :input(input, period) { 1.0 } else { 0.0 })
  })

  @drive(List.filled(@recent.size, 0.0), rows)
}
