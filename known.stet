// The terms of an equation that are known in advance: the constant, trend, seasons and inputs.

part of autoregression

// The number of periods after which the seasons repeat.
pub type Cycle = Size where it >= 2

// Values that are set from outside, one for each period of the series. An input enters every
// equation with its values from the same period back to `delay` periods before it.
pub data Input { name: Text, values: List<F64>, delay: Size = 0 }

// Season 0 has no term, since the others are offsets from it. An input's term has its place in the
// list of inputs, and how many periods back it looks.
type KnownTerm = constant | trend | season(Int) | input(Int, Size)

// `terms` are the first predictors of every equation, starting with the constant.
type Known {
  terms: List<KnownTerm>,
  trend: Scale,
  season_count: Size,
  inputs: List<KnownInput>,
  longest_delay: Size,

  // The period of each input's first value.
  start: Int = 0,
} where season_count > 0

type KnownInput { name: Text, scale: Scale, scaled: List<F64> }

// Fails unless there are enough periods to fit `series_count` series at lag 0.
fn Known.of(
  periods: Size,
  series_count: Size,
  trend: Bool,
  season_count: Size,
  inputs: [Input],
) -> Known {
  require season_count > 0 and series_count > 0

  claim succeeds
    == (leave_rows(inputs, periods, term_count(trend, season_count, inputs) + series_count)
      and every input in inputs {
        input.values.size == periods and is_finite_and_varied(input.values)
      })

  claim if succeeds { are_terms_of(result.terms, trend, season_count, inputs) }
  claim if succeeds { result.season_count == season_count and result.holds(inputs) }

  if inputs.first_where(input => input.values.size != periods) is some(odd) {
    fail Problem.not_aligned(odd.name)
  }

  // The terms are counted before they're listed, since a cycle or a delay can be any size.
  longest_delay = inputs.map(input => input.delay).max() else 0
  count = (if trend { 1 } else { 0 }) + season_count + inputs.sum(input => input.delay + 1)
  needed = longest_delay + count + series_count
  if periods < needed { fail Problem.too_few_periods(Shortfall { periods, needed }) }

  exponent = F64(periods).frexp().1 - 1
  unit = F64(1).ldexp(exponent)
  Known {
    terms: known_terms(trend, season_count, inputs),
    trend: Scale { unit, exponent, center: F64(periods) / 2.0 / unit },
    season_count,
    inputs: inputs.map(input => KnownInput.of(input)),
    longest_delay,
  }
}

fn known_terms(trend: Bool, season_count: Size, inputs: [Input]) -> List<KnownTerm> {
  require season_count > 0

  claim are_terms_of(result, trend, season_count, inputs)

  var terms: List<KnownTerm> = [:constant]
  if trend { terms.push(:trend) }
  for season in 1..season_count {
    invariant are_terms_of(terms, trend, season, [])

    terms.push(:season(season))
  }

  for at, input in inputs {
    terms.extend(List.filled_by(input.delay + 1, delay => KnownTerm.input(at, delay)))
  }

  terms
}

fn KnownInput.of(input: Input) -> KnownInput {
  claim if not input.values.is_empty() { succeeds == is_finite_and_varied(input.values) }
  claim if succeeds { result.holds(input) }

  scale = Scale.of(Series { name: input.name, values: input.values }) catch :constant_series(name) {
    fail Problem.redundant_input(name)
  }

  KnownInput { name: input.name, scale, scaled: input.values.map(value => scale.scaled(value)) }
}

// Returns a term's scaled value.
fn Known.value(self, term: KnownTerm, period: Int) -> F64 {
  match term {
    :constant => 1.0
    :trend => @trend.scaled(F64(period))
    :season(season) => if period % @season_count == season { 1.0 } else { 0.0 }
    :input(at, delay) => @inputs[at].scaled[period - delay - @start]
  }
}

fn Known.scale(self, term: KnownTerm) -> Scale {
  match term {
    :constant | :season(_) => Scale { unit: 1.0, exponent: 0, center: 0.0 }
    :trend => @trend
    :input(at, _) => @inputs[at].scale
  }
}

// Keeps only the values that the periods from `first` on reach back to, so that a plan's cost
// doesn't grow with the data.
fn Known.since(self, first: Int) -> Known {
  start = first - @longest_delay
  inputs = @inputs.map(input => KnownInput { ..input, scaled: input.scaled[start - @start..] })
  Known { ..self, inputs, start }
}

// Returns every term's value in each of `count` periods from `first` on, period by period. `coming`
// has each input's scaled values for those periods, which follow the ones that it holds.
fn Known.rows(self, first: Int, count: Size, coming: [List<F64>]) -> List<List<F64>> {
  claim result.size == count

  inputs = List.filled_by(@inputs.size, at => KnownInput {
    ..@inputs[at],
    scaled: @inputs[at].scaled + coming[at],
  })

  longer = Known { ..self, inputs }
  List.filled_by(count, at => @terms.map(term => longer.value(term, first + at)))
}

// Returns the place of an input in the list.
fn Known.input_position(self, name: Str) -> Int {
  @inputs.find_where(input => input.name == name) else fail Problem.unknown_input(name)
}

// A term has this scaled value in a period.
spec fn Known.gives(self, term: KnownTerm, period: Int, value: F64) -> Bool {
  match term {
    :constant => value == 1.0
    :trend => identical(value, F64(period) / @trend.unit - @trend.center)
    :season(season) => value == if period % @season_count == season { 1.0 } else { 0.0 }
    :input(at, delay) =>
      identical(some(value), @inputs.get(at)?.scaled.get(period - delay - @start))
  }
}

// The terms include the constant, any trend, each season after 0, and each input at each delay, and
// there are no more than those.
spec fn are_terms_of(terms: [KnownTerm], trend: Bool, season_count: Int, inputs: [Input]) -> Bool {
  terms.size == term_count(trend, season_count, inputs)
    and terms.has(:constant)
    and (if trend { terms.has(:trend) })
    and (every season in 1..season_count { terms.has(:season(season)) })
    and every at, input in inputs {
      every delay in 0..input.delay + 1 { terms.has(:input(at, delay)) }
    }
}

spec fn term_count(trend: Bool, season_count: Int, inputs: [Input]) -> Int {
  1 + (if trend { 1 } else { 0 }) + (season_count - 1) + inputs.sum(input => input.delay + 1)
}

// From every input's delay on, there are this many periods.
spec fn leave_rows(inputs: [Input], periods: Int, rows: Int) -> Bool {
  periods >= rows and every input in inputs { periods - input.delay >= rows }
}

// The inputs' values run up to this period.
spec fn Known.ends_at(self, period: Int) -> Bool {
  every input in @inputs { @start + input.scaled.size == period }
}

// Each name stands for that input's values, scaled, and `longest_delay` is the longest of theirs.
spec fn Known.holds(self, inputs: [Input]) -> Bool {
  @start == 0
    and @inputs.size == inputs.size
    and (@longest_delay == 0 or any input in inputs { input.delay == @longest_delay })
    and every at, input in inputs { input.delay <= @longest_delay and @inputs[at].holds(input) }
}

spec fn KnownInput.holds(self, input: Input) -> Bool {
  @name == input.name
    and identical(@scaled, input.values.map(value => value / @scale.unit - @scale.center))
}
