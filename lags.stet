// Chooses how far back the equations should look.

part of autoregression

// Each weighs a closer fit against the number of coefficients that it took. :aic favors the longest
// lags, and :bic the shortest.
pub type Criterion = aic | bic | hannan_quinn

// A lag and its scores. Lower is better.
pub data Candidate { lag: Size, aic: F64, bic: F64, hannan_quinn: F64 }

// `candidates` has each lag from 0 up, and `rows` are the rows that all of them were scored on.
pub type LagComparison { pub readonly rows: Rows, pub readonly candidates: List<Candidate> }
  where not candidates.is_empty()
  claim every each in @candidates {
    each.aic.is_finite() and each.bic.is_finite() and each.hannan_quinn.is_finite()
  }

// Scores every lag from 0 to `max_lag`, on the periods that have `max_lag` periods before them,
// and enough for every input's delay.
pub fn Dataset.compare_lags(self, max_lag: Size) -> LagComparison fails Problem {
  spec first = max(max_lag, @known.longest_delay)

  claim (fails :lag_too_long(_)) == not @has_rows_for(max_lag)
  claim if succeeds {
    result.rows.first == first and result.rows.count == @periods - first
  }

  claim if succeeds { result.candidates.size == max_lag + 1 }
  claim if succeeds {
    every lag, candidate in result.candidates { candidate.lag == lag }
  }

  // Nothing is scored on other periods than those, and the candidates are what was scored.
  claim before Regression.candidate(scored, _, _) { scored.explains(self, first) }
  claim if succeeds {
    every lag, candidate in result.candidates {
      any Regression.candidate(_, scored_lag, _) returned scores {
        scored_lag == lag and identical(scores, candidate)
      }
    }
  }

  // A shorter lag's predictors are the first few of the longest one's. So one regression holds
  // every candidate, and they can't differ in their rows.
  regression = @regress(max_lag)
  candidates = List.filled_by(max_lag + 1, lag => regression.candidate(lag, @scales))
  LagComparison { rows: regression.rows, candidates }
}

// Returns the lag with the lowest score, or the shortest of those that tie.
pub fn LagComparison.best(self, criterion: Criterion = :bic) -> Size {
  claim result < @candidates.size
  claim every other in @candidates {
    not (other.score(criterion) < @candidates[result].score(criterion))
  }

  claim every shorter in @candidates[..result] {
    @candidates[result].score(criterion) != shorter.score(criterion)
  }

  var best = 0
  for lag, candidate in @candidates {
    if candidate.score(criterion) < @candidates[best].score(criterion) { best = lag }
  }

  best
}

pub fn Candidate.score(self, criterion: Criterion) -> F64 {
  match criterion {
    :aic => @aic
    :bic => @bic
    :hannan_quinn => @hannan_quinn
  }
}

fn Regression.candidate(self, lag: Size, scales: [Scale]) -> Candidate {
  rows = F64(@rows.count)

  // This is the logarithm of the determinant of the residuals' covariance, in the user's units.
  var misfit = 0.0
  for series, column in @residuals(lag).columns {
    misfit += 2.0 * (column[series].ln() + scales[series].unit.ln()) - rows.ln()
  }

  coefficients_per_row = F64(@series_count) * F64(@predictor_count(lag)) / rows
  Candidate {
    lag,
    aic: finite(misfit + 2.0 * coefficients_per_row),
    bic: finite(misfit + rows.ln() * coefficients_per_row),
    hannan_quinn: finite(misfit + 2.0 * rows.ln().ln() * coefficients_per_row),
  }
}
