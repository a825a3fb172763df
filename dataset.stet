// The user's series: checked, put in the stated order, and brought to a common size.

part of autoregression

// One value for each period, oldest first.
pub data Series { name: Text, values: List<F64> }

// Aligned series, and the order in which same-period effects may run.
pub type Dataset {
  pub readonly order: List<Text>,
  pub readonly periods: Size,

  // These follow `order`, as does everything that's worked out from them.
  scales: List<Scale>,
  scaled: List<List<F64>>,
  known: Known,
}
  claim @scaled.size == @order.size and every values in @scaled { values.size == @periods }
  claim @has_rows_for(lag: 0) and @known.ends_at(@periods)

// All the arithmetic is done on values between -2 and 2, so that no choice of units can make a sum
// of squares overflow, or let one series drown out another. A user's value is
// (scaled + center) * unit. The unit is 2^exponent, so dividing by it loses no digits.
//
// To apply two units, combine their exponents. Their product or ratio can be out of a float's range
// when the answer isn't.
type Scale { unit: F64, exponent: Int, center: F64 }

// `order` names every series once. Within one period, a shock to a series can move those that come
// after it, and never those that come before it.
//
// With `trend`, every equation also has the period's number, counting from 0 at the first value.
// With `seasons`, the first value is in season 0, and each other season has an offset from it.
pub fn Dataset.new(
  series: [Series],
  order: [Text],
  trend: Bool = false,
  seasons: Cycle? = none,
  inputs: [Input] = [],
) -> Dataset fails Problem {
  spec coefficients = term_count(trend, seasons else 1, inputs)

  claim succeeds
    == (are_usable(series)
      and names_each_once(order, series)
      and are_usable_inputs(inputs, series)
      and leave_rows(inputs, series[0].values.size, coefficients + series.size))
  claim if succeeds { result.order == order and are_distinct(order) }
  claim if succeeds {
    every each in series { each.values.size == result.periods }
  }

  // However the series are listed, each name stands for that series' values.
  claim if succeeds {
    every at, name in order {
      every each in series {
        if each.name == name { result.holds(at, each.values) }
      }
    }
  }

  // The equations have the terms that were asked for, and the rows allow for every delay.
  claim if succeeds {
    are_terms_of(result.known.terms, trend, seasons else 1, inputs)
  }

  claim if succeeds {
    result.known.season_count == (seasons else 1) and result.known.holds(inputs)
  }

  first = series.first() else fail :no_series
  periods = first.values.size
  if series.first_where(each => each.values.size != periods) is some(odd) {
    fail :not_aligned(odd.name)
  }

  known = Known.of(periods, series.size, trend, seasons else 1, inputs)
  names = series.map(each => each.name)
  refuse_repeats(names + inputs.map(input => input.name))
  refuse_repeats(order)
  listed_at = order.map(name => position(names, name))
  if names.first_where(name => not order.has(name)) is some(name) { fail :missing_from_order(name) }
  proof pigeonhole(order, name => name, names)

  var scales = List<Scale>(), scaled = List<List<F64>>()
  for at in listed_at {
    scale = Scale.of(series[at])
    scales.push(scale)
    scaled.push(series[at].values.map(value => scale.scaled(value)))
  }

  Dataset { order, periods, scales, scaled, known }
}

// The series at this place in the order is these values, scaled.
spec fn Dataset.holds(self, at: Int, values: [F64]) -> Bool {
  0 <= at < @scales.size
    and at < @scaled.size
    and identical(@scaled[at], values.map(value => value / @scales[at].unit - @scales[at].center))
}

// There's at least one series, they're aligned, and they have more periods than there are series.
spec fn are_usable(series: [Series]) -> Bool {
  series.size > 0 and series[0].values.size > series.size and every each in series {
    each.values.size == series[0].values.size and is_finite_and_varied(each.values)
  }
}

// Each input is aligned with the series, and has a name of its own.
spec fn are_usable_inputs(inputs: [Input], series: [Series]) -> Bool {
  every at, input in inputs {
    is_finite_and_varied(input.values)
      and (every each in series {
        each.name != input.name and each.values.size == input.values.size
      })
      and every earlier in 0..at { inputs[earlier].name != input.name }
  }
}

spec fn is_finite_and_varied(values: [F64]) -> Bool {
  are_finite(values) and any value in values { value != values[0] }
}

spec fn names_each_once(order: [Text], series: [Series]) -> Bool {
  are_distinct(order)
    and (every i in 0..series.size {
      every j in 0..i { series[i].name != series[j].name }
    })
    and (every each in series { order.has(each.name) })
    and (every name in order {
      any each in series { each.name == name }
    })
}

fn Scale.of(series: Series) -> Scale {
  claim if not series.values.is_empty() { succeeds == is_finite_and_varied(series.values) }

  var low = F64.infinity(), high = -F64.infinity()
  for period, value in series.values {
    invariant if period == 0 {
      low == F64.infinity() and high == -F64.infinity()
    } else {
      low <= series.values[0] <= high
        and (low == high) == every seen in series.values[..period] { seen == series.values[0] }
    }

    if not value.is_finite() {
      fail Problem.not_finite(Observation { series: series.name, period })
    }

    low = min(low, value)
    high = max(high, value)
  }

  if low == high { fail Problem.constant_series(series.name) }

  // The distance between two finite numbers can overflow, and then the largest unit will do.
  exponent = min(high - low, F64.max_value()).frexp().1 - 1
  unit = F64(1).ldexp(exponent)

  // Each column of a regression holds more than half of the periods, so the median is within its
  // range. The mean needn't be, and subtracting it could then cost that column its digits.
  median = sorted.quantiles(series.values.map(value => value / unit), [0.5])
    else panic("a series has values, and they're finite")
  Scale { unit, exponent, center: median[0] }
}

fn Scale.scaled(self, value: F64) -> F64 { value / @unit - @center }

// Turns a scaled value back into the user's units.
fn Scale.level(self, scaled: F64) -> F64 { (scaled + @center) * @unit }
