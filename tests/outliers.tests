// One value that dwarfs the rest, such as a typo or a code for "missing", mustn't cost the other
// values their digits.
import ./plain
import ./samples { Sample, dataset_of }

// A value near either end is missing from some of the regression's columns, and not from others.
type Place = from_start(Offset) | middle | from_end(Offset)
type Offset = Int where 0 <= it <= 3
type Digits = Int where 6 <= it <= 11

test "with a wild value anywhere, the equations are still those of the plain version" (
  sample: Sample,
  place: Place,
  digits: Digits,
  is_negative: Bool,
) {
  var columns = sample.columns()
  periods = columns[0].size
  period = match place {
    :from_start(offset) => Int(offset)
    :middle => periods / 2
    :from_end(offset) => periods - 1 - offset
  }

  wild = F64(10).powi(digits) * if is_negative { -1.0 } else { 1.0 }
  columns[0][period] = wild
  model = dataset_of(columns).fit(sample.lag)
  expected = plain.fit(columns, sample.lag, first: sample.lag)
  for to, effect in model.order {
    // An equation that has to explain the wild value can't be more exact than its last digits.
    rounding = if to == 0 and period >= sample.lag { 1e-14 * wild.abs() } else { 0.0 }
    for from, cause in model.order {
      for back, value in model.coefficients(cause, effect) {
        slope = expected.slopes(back + 1)[to][from]
        expect value.is_near(slope, 1e-9 * (1.0 + slope.abs()) + rounding)
      }
    }
  }
}
