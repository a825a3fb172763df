// Where a stable system ends up: the total effect of each shock and input, and each series' level.

part of autoregression

// Where a stable system ends up. Only `Model.long_run` makes one.
pub type LongRun {
  pub readonly order: List<Text>,
  effects: List<List<F64>>,
  inputs: List<InputTotals>,

  // There are none if any known term changes.
  means: List<F64>?,
}
  claim if @means is some(means) { are_finite(means) }
  claim every of_shock in @effects { are_finite(of_shock) }

// Fails with :unstable unless the system settles down. The formulas would still give numbers for an
// unstable one, but the system never approaches them.
pub fn Model.long_run(self) -> LongRun fails Problem {
  claim (fails :unstable(_)) == not @is_stable()
  claim if fails :unstable(largest) {
    @root_moduli.has(largest) and every modulus in @root_moduli { modulus <= largest }
  }

  // Whatever `is_stable` says, a root on or outside the unit circle, or a NaN, gets no answer.
  claim if succeeds {
    every modulus in @root_moduli { modulus < 1.0 }
  }

  if not @is_stable() { fail :unstable(@root_moduli[0]) }

  count = @order.size
  lasting = @dynamics.lasting_loadings()
  effects = List.filled_by(count, shock => List.filled_by(count, series => {
    finite(@dynamics.total_response(shock, series, lasting) * @scales[series].unit)
  }))

  means = if @regression.has_only_constant() { some(@settled_means(lasting)) } else { none }
  inputs = List.filled_by(@known.inputs.size, input => @input_totals(input, lasting))
  LongRun { order: @order, effects, inputs, means }
}

// Returns the total of a series' responses to a shock over all time, in scaled units.
fn Dynamics.total_response(self, shock: Int, series: Int, lasting: [List<F64>]) -> F64 {
  @impacts[shock][series] + math.dot(@shocked[shock][@known_count..], lasting[series])
}

// The constant acts like a shock that's repeated in every period.
fn Model.settled_means(self, lasting: [List<F64>]) -> List<F64> {
  constant = @regression.state_after(@recent)[0]
  List.filled_by(@order.size, series => {
    later = math.dot(@dynamics.transition[0][1..], lasting[series])
    finite(@scales[series].level(constant * (@dynamics.loadings[series][0] + later)))
  })
}

// An input's total effect on each series is its scaled total times 2^exponent. That's left until
// it's read, so that an input in tiny units can't cost the shocks their long-run effects.
type InputTotals { input: Text, scaled: List<F64>, exponents: List<Int> }

// Follows the pulse until it's past every delay. From there on, only feedback is left.
fn Model.input_totals(self, input: Int, lasting: [List<F64>]) -> InputTotals {
  moves = @pulse(input, @known.longest_delay + 1)
  var past = moves.reversed().flat_map(newest => newest)
  past.grow_to(@recent.size, 0.0)
  first = @known.terms.size
  state = @regression.triangle.coordinates(List.filled(first, 0.0) + past[..@recent.size])
  InputTotals {
    input: @known.inputs[input].name,
    scaled: List.filled_by(@order.size, series => {
      math.sum_of(moves, each => each[series]) + math.dot(state[first..], lasting[series])
    }),
    exponents: @scales.map(scale => scale.exponent - @known.inputs[input].scale.exponent),
  }
}

// Returns the total of a series' responses to a shock, over all time.
pub fn LongRun.effect(self, shock: Str, series: Str) -> F64 fails Problem {
  claim if succeeds { result.is_finite() }

  @effects[position(@order, shock)][position(@order, series)]
}

// Returns the total of a series' responses to one more unit of an input, over all time.
pub fn LongRun.input_effect(self, input: Str, series: Str) -> F64 fails Problem {
  claim if succeeds { result.is_finite() }

  totals = @inputs.first_where(each => each.input == input) else fail :unknown_input(input)
  at = position(@order, series)
  finite(totals.scaled[at].ldexp(totals.exponents[at]))
}

// Returns the level that a series' forecasts approach. With a trend, seasons or inputs there isn't
// one, and this fails with :no_single_level.
pub fn LongRun.mean(self, series: Str) -> F64 fails Problem {
  claim if succeeds { result.is_finite() }

  at = position(@order, series)
  means = @means else fail :no_single_level
  means[at]
}

// Returns loadings that give the total of a series' fitted values over all time, for a state
// without its known terms. With F for the feedback, 1 + F + F^2 + … is the inverse of 1 - F.
fn Dynamics.lasting_loadings(self) -> List<List<F64>> {
  feedback = @feedback()
  size = feedback.size
  columns = List.filled_by(size, column => List.filled_by(size, row => {
    (if row == column { 1.0 } else { 0.0 }) - feedback[row][column]
  }))

  triangle = Triangle.of(columns + @loadings.map(loading => copy loading[@known_count..]))
  List.filled_by(@loadings.size, series => triangle.regress(size + series, size))
}
