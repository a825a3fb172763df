# Reviews
Both bugs below have since been fixed, and the owner has settled every question. README.md and NOTES.md say what holds today.

## 2027-01-09, at 2355034
One bug was found. It took data that was built for the purpose.

### Bug: an unstable system gets long-run effects when its roots nearly coincide
Fit these at lag 1, in the order a then b:

    a  1 -2 3 0 0 -3 2 2  92.51327063308727
    b  3  6 7 4 3  3 3 6 -11.119127614460503

**The right answer** is that `is_stable()` is false, and both kinds of `long_run` fail with `:unstable`. In exact fractions, the least-squares fit to these floats has a root of 1.0000000153. SPEC.md withholds long-run effects "whenever the fitted system is unstable", and rule 3 in NOTES.md says "never".

**The program** says that it's stable, with two roots of 0.9999999672 and a `root_error` of 3.6e-12. `long_run().effect("a", "a")` is -1.08e15, `long_run().mean("a")` is -4.17e14, and `sized_shock("a", 1.0).long_run().effect("a")` is -3.10e13.

The miss grows with the number of roots that are close together. This fit, also at lag 1, has a root of 1.000123. The program calls it stable, with a largest root of 0.999921, a `root_error` of 4.1e-11, and a long-run effect of a on itself of 3.70e13:

    a -1 -4 -2 -3 1 -1 -4 -2  0 -1 -312.34859746364174
    b -1 -3 -1  3 3  6  9  9 14 13   40.23014320236635
    c -2  0 -3  2 1 -1  1  2  6  5   21.390587885950374
    d  3  4  1  3 7  9 11 13 15 18   91.2774038455993

With six series, a root of 1.002 passed as stable. Sometimes `is_stable()` is true and `long_run` fails with `:overflow` instead, as for a = 3 2 7 6 8 9 8 11 -41.7793202533396 and b = -3 0 -1 -4 0 3 5 9 33.49786067902829, whose root is 1.0000000131.

README.md named this gap, but the spec allows no exception. Real data is unlikely to meet it: each last period above was solved for, to put the roots close together on both sides of 1, and 1 to 11% of such studies of two to six series got through. None of the other studies below did, including 12,000 of rounded polynomials, whose roots also gather near 1.

### For the owner to decide
README.md or NOTES.md names each of these, but they could hurt a user.
1. **A long cycle of seasons takes minutes.** Two series at lag 2 took 101 s to fit for a year of minutes with 1,440 seasons, and 13 ms without seasons. Three years of hours with 8,760 seasons took 524 s, and 57 ms with 168. Should such cycles be quick?
2. **Series that wander usually get long-run effects, with no warning in the result.** Of 500 pairs of 200-period random walks at lag 1, 455 counted as stable. A shock of 1 had a median long-run total of 36, where the true one has no limit. Should these be withheld too?
3. **Intervals from a short history are too narrow.** For two series at lag 2, the next period's 95% interval held the outcome 84% of the time with 15 periods, as in README.md's example, 90% with 30, and 96% with 200 (1,000 studies each). Should they allow for the error in the equations?
4. **One wild first or last value is refused with a misleading reason.** Take the orders and prices of the ticket's shop at lag 1, and make the first or last price 1e20, as a file's mark for a missing value might be. The fit says that prices follow "exactly from the other series or from the past". The same value in the middle is fitted. Should the reason point to the value?

### What was tried, and was right
- The numbers from every call on a dataset, model or sized shock were compared with a separate 90-digit least-squares fit, to four digits, on 3,000 studies. They had 1 to 3 series, lags 0 to 3, trends, seasons and delayed inputs, and as few rows as are allowed. The data included counts, rare events, random walks, growth by up to 1e11, levels of 1e9, wild values, a mark such as 999999 in every series at once, series alike to eight digits, and mixed units. Four stable systems with a root within 1.1e-6 of 1 were counted as in doubt, as NOTES.md allows.
- So were the 6,854 that could be fitted of 12,000 studies of steps, pulses, cycles and small counts, which have many ties. Nothing panicked. In both sets, the only other difference was that a repeated root of 0 can be reported as a small number, such as 0.0005.
- The ticket's shop was given sized shocks from 5e-324 to 1.7e308, falls, 0 and -0, by each measuring series.
- The time for forecasts and sized responses grows in step with their length, and a million periods took under a second.
- README.md's first example runs in a new project that adds the package.

## 2027-01-09, second review, at 9788e43
One new bug was found. The one above is still open, as the code hasn't changed.

### Bug: the test of a smooth input can be far off, and call it significant when it isn't
Fit one series at lag 1, over the periods t = 0 to 19, with one input that has a delay of 2:
- `total` is 100,000,000 × t, plus 3 1 4 1 5 9 2 6 5 3 5 8 9 7 9 3 2 3 8 4.
- The input `wave` is sin(t / 2), rounded to nine decimals: 0, 0.479425539, 0.841470985 and so on.

**The right answer** to `test_prediction(["wave"], "total")` is F = 0.158161 and p = 0.92, so the wave doesn't help. That's from fitting with and without it, in exact fractions. The data leaves no doubt: moving every value by its last bit leaves F at 0.15816, and the package's own AIC scores, with and without the wave on the same rows, imply that F too. Rule 4 in NOTES.md promises the least-squares numbers, "whatever units I use and however I list the series".

**The program** gives F = 269.0 and p = 6.0e-12, with no warning. With the wave multiplied by 10 it gives F = 67.6, and by 100, F = 10.1. The fit's weights, forecasts and responses are right.

It also happens in other kinds of study:
- **With ordinary series.** Take the orders and prices of the ticket's shop at lag 1, with no trend or seasons. Give them the inputs sin(t / 3) and sin(t / 7), each to nine decimals and with a delay of 3. The test of the first on orders should have F = 0.6027 and p = 0.67, and it does if that input is listed last. Listed first, it has F = 1.0448 and p = 0.44.
- **With no inputs.** Two series of noise that was heavily smoothed and kept to ten decimals, fitted at lag 24, gave p = 0.0013 for one predicting the other, where 0.24 is right. This was much rarer.

Every case had a cause that its own past explains to about six digits or more, such as a computed tide or length of day, beside another term that's also very regular. I tried 20,000 studies with such an input. In about 520 the F was off by more than 2%, and 120 tests fell on the wrong side of p = 0.05. It was never that far off where the only other term was one noisy series.

### For the owner to decide
1. **A wild value that no row uses still gets the fit refused.** This goes further than item 4 above, and than NOTES.md, which only name a first or last value. Take the shop at lag 1 with no trend or seasons, and give promo a delay of 4, so that the rows use no price before period 3. With a price of 1e13 in period 1 or 2, the fit says that prices follow "exactly from the other series or from the past". With 1e12 it's fitted. Should such a value be ignored, or named?
2. **At a long lag, a root of 0 can be reported as 0.8.** One series has 840 zeros, but for 1 in period 173 and -1 in period 504. At lag 168 every weight and root is exactly 0, but `root_moduli[0]` is 0.805. A root that's repeated so often is very sensitive to rounding, and the system still counts as stable. Should README.md warn of it?
3. **Two calls take much longer than their fit.** `prediction_tests` took 26 s for 500 series of 2,500 periods at lag 2, which took 2 s to fit. A week of minutes ahead, with two series and 1,440 seasons, took 8 s to forecast, and as long again for `responses`. README.md warns of the first, but only says that seasons slow the fit. Should these be quicker?

### What was tried, and was right
- 2,000 studies that are wider and deeper than the last review's were compared with a separate 130-digit fit, to four digits. They had up to 12 series, lags up to 60, up to three inputs with delays up to 14, and row counts on both sides of 256. Scores, weights, the largest root, forecasts, covariances, responses, shares, sized shocks and long-run results agreed, but for the F tests and zero roots above. Two were refused as redundant though an exact fit exists.
- 9,000 more were compared to 2%, and had smooth or filtered data, such as tides, growth curves and moving averages. No unstable system passed as stable, and nothing panicked. With data that its past explains to eight digits or more, some were refused as redundant, counted as in doubt though stable, or refused a measuring series, as NOTES.md allows.
- Rules 8 and 10: 5,000 studies with no trend, seasons or inputs gave the same digits and refusals at 53e18d2, before those were added, at 517b768, before sized shocks, and now.
- Turning an F into a p-value gave a probability on 3 million inputs, with up to 1e8 degrees of freedom. On 2,500 of them it matched an integral to six digits.
- The calls in README.md's second and third examples run in a new project that adds the package, and that project can be released. 200 tasks that sized shocks on one model got the same answers as a plain loop.
