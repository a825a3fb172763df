// Made-up studies that have known terms, and the plain version's fit of each.
import autoregression { Cycle, Dataset, Input, Model, Series }
import ./plain { Matrix }
import ./samples { Sample, dataset_of, noise }

// The plain version is given the known terms for this many periods after the data.
pub const ahead = 6

pub data Study { sample: Sample, has_trend: Bool, seasons: Seasons?, delays: [Delay?; 2] }

// A study has an input for each of its `delays` that's there.
pub type Delay = Int where 0 <= it <= 3

pub type Seasons = Int where 2 <= it <= 5

pub fn Study.with_only_constant(sample: Sample) -> Study {
  Study { sample, has_trend: false, seasons: none, delays: [none, none] }
}

// Studies with only a constant take their own path through the code, and few that are drawn have
// only that. So this runs the test twice: on the study as drawn, and without its other known terms.
pub fn Study.each_kind(self) -> Study { each(self, Study.with_only_constant(@sample)) }

// Every study has enough periods for its terms.
pub fn Study.periods(self) -> Size { 30 + @sample.extra_periods }

// Each input's values go on for the periods ahead.
pub fn Study.inputs(self) -> List<Input> {
  delays = @delays.filter_map(delay => delay)
  List.filled_by(delays.size, at => {
    values = noise(@sample.seed +% u64(1 + at), @periods() + ahead)
    Input {
      name: "x{at}",
      values: values.map(value => 2.0 + F64(1 + 6 * at) * value),
      delay: delays[at],
    }
  })
}

pub fn Study.plan(self) -> List<Series> {
  @inputs().map(input => Series { name: input.name, values: input.values[@periods()..] })
}

// Returns the known terms other than the constant, in the user's units.
pub fn Study.extras(self) -> Matrix {
  var extras = Matrix()
  length = @periods() + ahead
  if @has_trend { extras.push(List.filled_by(length, period => F64(period))) }
  if @seasons is some(cycle) {
    for season in 1..cycle {
      extras.push(List.filled_by(length, period => if period % cycle == season {
        1.0
      } else {
        0.0
      }))
    }
  }

  // No row looks back before period 0, so what's put there doesn't matter.
  for input in @inputs() {
    for delay in 0..=input.delay {
      extras.push(List.filled(delay, 0.0) + input.values[..length - delay])
    }
  }

  extras
}

// Each known term moves each series.
pub fn Study.columns(self) -> Matrix {
  var columns = @sample.columns()
  for at, extra in @extras() {
    for series, edit column in columns {
      weight = F64((at + 2 * series) % 5 - 1) / 8.0
      for period, edit value in column { value += weight * extra[period] }
    }
  }

  columns
}

// If `is_growing`, the first series also grows a thousandfold, which often leaves the fit unstable.
pub fn Study.columns_growing_if(self, is_growing: Bool) -> Matrix {
  var columns = @columns()
  if is_growing {
    for at, edit value in columns[0] { value += F64(1000).pow(F64(at) / F64(@periods())) }
  }

  columns
}

pub fn Study.dataset(self) -> Dataset { @dataset_from(@columns(), @inputs()) }

// Leaves out the inputs' values for the periods ahead.
pub fn Study.dataset_from(self, columns: Matrix, inputs: [Input]) -> Dataset {
  so_far = inputs.map(input => Input { ..input, values: input.values[..@periods()] })
  dataset_of(columns, @has_trend, @seasons.map(cycle => Cycle(cycle)), so_far)
}

pub fn Study.fit_to(self, columns: Matrix) -> Model {
  @dataset_from(columns, @inputs()).fit(@sample.lag)
}

pub fn Study.fit(self) -> Model { @fit_to(@columns()) }

pub fn Study.first_row(self) -> Size {
  var first: Size = @sample.lag
  for input in @inputs() { first = max(first, input.delay) }
  first
}

pub fn Study.plain_fit_to(self, columns: Matrix) -> plain.Fit {
  plain.fit(columns, @sample.lag, @first_row(), @extras())
}

pub fn Study.plain_fit(self) -> plain.Fit { @plain_fit_to(@columns()) }
