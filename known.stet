// The terms of an equation that are known in advance: the constant, the trend and the seasons.

part of autoregression

// The number of periods after which the seasons repeat.
pub type Cycle = Size where it >= 2

// Season 0 has no term, since the others are offsets from it.
type KnownTerm = constant | trend | season(Int)

// `terms` are the first predictors of every equation, starting with the constant.
type Known { terms: List<KnownTerm>, trend: Scale, season_count: Size } where season_count > 0

// Returns how many terms `Known.of` would list, without listing them.
fn count_known(trend: Bool, season_count: Size) -> Int {
  season_count + if trend { 1 } else { 0 }
}

fn Known.of(periods: Size, trend: Bool, season_count: Size) -> Known {
  var terms: List<KnownTerm> = [:constant]
  if trend { terms.push(:trend) }
  for season in 1..season_count { terms.push(:season(season)) }

  exponent = F64(periods).frexp().1 - 1
  unit = F64(1).ldexp(exponent)
  Known { terms, trend: Scale { unit, exponent, center: F64(periods) / 2.0 / unit }, season_count }
}

fn Known.is_only_constant(self) -> Bool { @terms.size == 1 }

// Returns a term's scaled value.
fn Known.value(self, term: KnownTerm, period: Int) -> F64 {
  match term {
    :constant => 1.0
    :trend => @trend.scaled(F64(period))
    :season(season) => if period % @season_count == season { 1.0 } else { 0.0 }
  }
}

fn Known.scale(self, term: KnownTerm) -> Scale {
  match term {
    :constant | :season(_) => Scale { unit: 1.0, exponent: 0, center: 0.0 }
    :trend => @trend
  }
}

// Returns every term's value in each of `count` periods from `start` on, period by period.
fn Known.rows(self, start: Int, count: Size) -> List<List<F64>> {
  List.filled_by(count, at => @terms.map(term => @value(term, start + at)))
}

// Returns the places of some of the terms among the predictors.
fn Known.columns_where(self, is_wanted: fn(KnownTerm) -> Bool) -> List<Int> {
  List.filled_by(@terms.size, at => at).filter(at => is_wanted(@terms[at]))
}

fn Known.trend_columns(self) -> List<Int> {
  columns = @columns_where(term => term is :trend)
  if columns.is_empty() { fail Problem.no_trend }
  columns
}

fn Known.season_columns(self) -> List<Int> {
  columns = @columns_where(term => term is :season(_))
  if columns.is_empty() { fail Problem.no_seasons }
  columns
}

// A term has this scaled value in a period.
spec fn Known.gives(self, term: KnownTerm, period: Int, value: F64) -> Bool {
  match term {
    :constant => value == 1.0
    :trend => identical(value, F64(period) / @trend.unit - @trend.center)
    :season(season) => value == if period % @season_count == season { 1.0 } else { 0.0 }
  }
}
