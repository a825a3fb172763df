# Notes

## Open questions
None.

## Rules that must always hold
These hold with a trend, seasons and inputs too, and for sized shocks.

1. Candidate lags are compared on exactly the same rows.
2. A shock has exactly zero immediate effect on series that come earlier in my stated order.
3. I never get a long-run effect from a fitted system that is unstable, however close together its roots are.
4. The numbers I get are those of the least-squares fit to my data, whatever units I use and however I list the series and inputs. A prediction test is that of the fits with and without its causes.
5. The shocks' shares of a series' forecast error are each between 0 and 1, and add up to 1.
6. Data that can't support a fit is refused with a reason. I never get a NaN or an infinity as an answer.
7. Changing my plan for one period leaves the forecasts of all earlier periods, and every standard error, exactly as they were.
8. In a sized shock's own period, the measuring series moves by exactly my amount.
9. Every other answer stays the same, however many sized shocks I ask for.

## Other rules
- **Names** are compared exactly, including their case.
- **A comparison of lags** gives every candidate the trend, seasons and inputs, and is refused whole if its longest lag can't be fitted.
- **Divisors.** Scores use the residuals' covariance divided by the rows, and count the constant, trend, seasons and inputs as coefficients. Shocks, forecast errors and tests divide by the rows less the coefficients in one equation.
- **A model of lag 0** is stable. Its list of prediction tests is empty, and asking it to test only series fails.
- **A prediction test** is the F test of the effect's own equation, and a series may be tested as its own cause. Tests of the trend and the seasons give "trend" or "seasons" as their cause. Asking for the weight or the test of a trend or seasons that the study doesn't have is refused.
- **A plan** may list its inputs in any order. Its periods are numbered on from the data's, so after 22 periods its first value is in period 22. `forecast` itself never fails, so a model with inputs is refused for want of a plan when the forecast is read, even if it's for no periods.
- **An unstable system** keeps its results over a finite span, and has sized shocks. Only its long-run results are refused, even for an amount of 0. If it also has a trend, seasons or inputs, its long-run level is refused as unstable.
- **`root_error`** is far under 1e-8 for ordinary data. It's about 1e-4 for series that agree to nine digits or that a trend, seasons or inputs explain that closely, and 1e-6 for one that's a billion standard deviations from zero. It's larger where roots nearly coincide near the unit circle, up to 1.
- **A sized shock's size** is the amount divided by what an ordinary shock does to the measuring series in its own period. A series that the shock doesn't move is refused as its measure even for an amount of 0, which any size would meet.
- **Redundant and wild.** A fit is refused at the first input or series that the terms before it explain to about 13 digits of the values involved, on the rows used.
  - An input, at any of its delays, can be explained by the constant, trend, seasons, earlier-listed inputs and its own shorter delays. One that never changes at all is refused by `Dataset`. A series can be explained by any of those, the other series and the past. The message lists every kind of term without saying which.
  - A wild value is blamed instead, unless the same term is still the first to be redundant once the rows with wild values are shrunk to an ordinary size, and there are enough other rows to tell. Of the series and inputs that have wild values, the one that's named weighs most in the explanation. Its period is that of its furthest value from the median, or the first of those that tie.
- **Too large or too small for a float.** A result that's too small becomes 0. If that's a sized shock's size, the series still move by what they should.
  - A model's `responses`, `cumulative_responses`, `error_shares` and `long_run`, an input's responses and a forecast's `path` fail as a whole if any of their numbers overflows. So does `sized_shock` if the size does.
  - An input's long-run total, and a sized shock's paths and effects, only fail for the series that overflows, when that's read. A shock of 0 never overflows.
  - A step on the way can overflow even if the answer would fit. Forecasts and shares fail once an error is about 1e154 times its series' range, and responses, sized or not, once an ordinary shock's are about 1e308 times. So do forecasts from a plan that's about 1e308 times its input's range.
