# Notes

## Open questions
None.

## Rules that must always hold
1. Candidate lags are compared on exactly the same rows.
2. A shock has exactly zero immediate effect on series that come earlier in my stated order.
3. I never get a long-run effect from a fitted system that is unstable, however close together its roots are.
4. The numbers I get are those of the least-squares fit to my data, whatever units I use and however I list the series and inputs. A prediction test is that of the fits with and without its causes.
5. The shocks' shares of a series' forecast error are each between 0 and 1, and add up to 1.
6. Data that can't support a fit is refused with a reason. I never get a NaN or an infinity as an answer.
7. Changing my plan for one period leaves the forecasts of all earlier periods, and every standard error, exactly as they were.
8. A program that uses no trend, seasons or inputs runs as it did before there were any, with the same answers.
9. In a sized shock's own period, the measuring series moves by exactly my amount.
10. Every other answer stays the same, however many sized shocks I ask for.

Rules 1 to 6 hold with a trend, seasons and inputs too, and for sized shocks. The reasons for a refusal may grow, even though a program that lists every reason then needs a catch-all. That's no breach of rule 8. Nor is correcting a wrong test or verdict on stability, along with the last digits of tests, `root_error` and the words of a refusal.

## Other rules
- A system is stable if no root is larger than 0.99999999 or within `root_error` of 1, so that rounding doesn't pass off a root of 1. That error is far under 1e-8 for ordinary data. It's about 1e-4 for series that agree to nine digits or that a trend, seasons or inputs explain that closely, and 1e-6 for one that's a billion standard deviations from zero. It's larger where roots nearly coincide near the unit circle, up to 1. A system that's in doubt counts as unstable.
- Lag 0 is a candidate, and a tie goes to the shorter lag. A model of lag 0 is stable. Its list of prediction tests is empty, and asking it to test only series fails.
- A fit starts at its lag or the longest delay of an input, whichever is greater, which can give it more rows than the comparison used. A comparison does likewise with its longest lag, and every candidate has the trend, seasons and inputs.
- A fit needs as many rows as one equation's coefficients plus the number of series. If even lag 0 has too few, `Dataset` refuses the data.
- A comparison is refused whole if its longest lag can't be fitted.
- Scores use the residuals' covariance divided by the rows, and count the constant, trend, seasons and inputs as coefficients. Shocks, forecast errors and tests divide by the rows less the coefficients in one equation.
- A prediction test is the F test of the effect's own equation. A series may be tested as its own cause, and series and inputs may be tested together. Tests of the trend and the seasons give "trend" or "seasons" as their cause.
- Asking for the weight or the test of a trend or seasons that the study doesn't have is refused.
- A shock is one standard deviation of the surprise in its series that the earlier series don't account for.
- A sized shock's size is the amount divided by what a shock of one standard deviation does to the measuring series in its own period. Its responses, totals and long-run effects are that shock's, times the size.
- A shock can't be measured by a series that it doesn't move in its own period, so that's refused. This covers every series earlier in the order (rule 2), and a later one whose move could be just rounding (rule 4). It's refused even for an amount of 0, which any size would meet. A size that's merely far-fetched is given.
- An unstable system has sized shocks, with their responses and totals. Only their long-run effects are refused, even for an amount of 0.
- A sized shock is refused if its size overflows. Its other numbers only fail for the series whose path or effect overflows, when that's read. If its size is too small for a float, that reads as 0, and the series still move by what they should. A shock of 0 never overflows.
- The fitted roots alone decide whether a wandering series gets long-run effects.
- With a trend, seasons or inputs, the long-run level is refused. If the system is unstable too, that's the reason given.
- Missing values aren't filled in or skipped, and a constant series is refused.
- A series is refused as redundant if the others, the past, the trend, seasons and inputs explain it to about 13 digits of the values involved. The one that's named is the first that the terms before it explain, and the message lists every kind of term without saying which.
- An input is refused in the same way if, at any of its delays, the constant, trend, seasons, earlier-listed inputs and its own shorter delays explain it on the rows used. One that never changes at all is refused by `Dataset`.
- A refusal as redundant gives way to that of a wild value, unless the same term is still the first to be redundant once the rows with wild values are shrunk to an ordinary size, and there are enough other rows to tell. Of the series and inputs that have wild values, the one that's named weighs most in the explanation. Its period is that of its furthest value from the median, or the first of those that tie.
- A plan may list its inputs in any order, each once. Its periods are numbered on from the data's, so after 22 periods its first value is in period 22.
- `forecast` can't fail, so if the model has inputs, it's reading that forecast that's refused for want of a plan. That holds even for no periods.
- Names are compared exactly, including their case.
- A result that's too small for a float becomes 0.
- An unstable fit keeps its results over a finite span. Its forecasts and shares fail with `:overflow` once an error is about 1e154 times its series' range, and its responses, sized or not, once an ordinary shock's are about 1e308 times, even if the answer would fit. So do forecasts from a plan that's about 1e308 times its input's range.
- `responses`, `cumulative_responses`, `error_shares`, `long_run` and a forecast's `path` fail as a whole if any of their numbers overflows. An input's long-run total only fails when it's read.
