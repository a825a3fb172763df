# Notes

## Open questions
SPEC.md is a short brief. These are the choices that the owner is likeliest to want otherwise.
- **Is a constant enough?** Each equation has a constant, and no trend, seasons or outside inputs.
- **What does an unstable fit still give?** Only long-run results are withheld. Forecasts, responses, error shares and tests of prediction cover a finite span, so they're still given.
- **How large is a shock?** One standard deviation of the surprise in its series that the earlier series don't account for.
- **Should a series that wanders or trends get long-run effects?** It does if its fitted roots are stable, as they are for over 9 in 10 random walks or noisy trends of 200 periods. The alternative is to test for a unit root, and withhold them unless it's ruled out.
- **Should a comparison skip the lags that can't be fitted?** If a series is redundant at `max_lag`, the whole comparison is refused. A promotion that began five periods ago does that from `max_lag` 5 on. The alternative is to score the shorter lags, and say which were left out.
- **How far ahead must an unstable system be traced?** Its forecasts and shares fail with `:overflow` once an error is about 1e154 times its series' range, even if the answer would fit. With a root of 1.1, that's about 3,900 periods. The alternative is to rescale the numbers as they grow.

## Rules that must always hold
1. Candidate lags are compared on exactly the same rows.
2. A shock has exactly zero immediate effect on series that come earlier in my stated order.
3. I never get a long-run effect from a fitted system that is unstable.
4. The numbers I get are those of the least-squares fit to my data, whatever units I use and however I list the series.
5. The shocks' shares of a series' forecast error are each between 0 and 1, and add up to 1.
6. Data that can't support a fit is refused with a reason. I never get a NaN or an infinity as an answer.

## Other rules
- A system is stable if no root is larger than 0.99999999 or within `root_error` of 1, so that rounding doesn't pass off a root of 1. That error is far under 1e-8 for ordinary data. It's about 1e-4 for series that agree to nine digits, and 1e-6 for one that's a billion standard deviations from zero. A system that's in doubt counts as unstable.
- Lag 0 is a candidate, and a tie goes to the shorter lag. A model of lag 0 is stable. Its list of prediction tests is empty, and asking it for one test fails.
- `fit` uses every row that its lag allows, which can be more than the comparison used.
- A lag needs (series + 1) × (lag + 1) periods.
- Scores use the residuals' covariance divided by the rows, and count the constants as coefficients. Shocks, forecast errors and tests divide by the rows less the coefficients in one equation.
- A prediction test is the F test of the effect's own equation. A series may be tested as its own cause.
- Missing values aren't filled in or skipped, and a constant series is refused.
- A series is refused as redundant if the others and the past explain it to about 13 digits of the values involved. A first or last value that's about 1e13 times the series' other changes counts too. The one that's named is the first that the terms before it explain.
- Names are compared exactly, including their case.
- A result that's too small for a float becomes 0.
- An unstable system's responses fail with `:overflow` at about 1e308 times their series' range, even if they'd fit in its units. `responses`, `cumulative_responses`, `error_shares` and `long_run` fail as a whole if any of their numbers overflows.
