# Notes

## Open questions
SPEC.md is a short brief. These are the choices that the owner is likeliest to want otherwise.
- **Is a constant enough?** Each equation has a constant, and no trend, seasons or outside inputs.
- **What does an unstable fit still give?** Only long-run results are withheld. Forecasts, responses, error shares and tests of prediction cover a finite span, so they're still given.
- **How large is a shock?** One standard deviation of the surprise in its series that the earlier series don't account for.

## Rules that must always hold
1. Candidate lags are compared on exactly the same rows.
2. A shock has exactly zero immediate effect on series that come earlier in my stated order.
3. I never get a long-run effect from a fitted system that is unstable.
4. The numbers I get are those of the least-squares fit to my data, whatever units I use and however I list the series.
5. The shocks' shares of a series' forecast error are each between 0 and 1, and add up to 1.
6. Data that can't support a fit is refused with a reason. I never get a NaN or an infinity as an answer.
