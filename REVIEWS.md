# Reviews

## 2027-01-09, at 2355034
One bug was found. It took data that was built for the purpose.

### Bug: an unstable system gets long-run effects when its roots nearly coincide
Fit these at lag 1, in the order a then b:

    a  1 -2 3 0 0 -3 2 2  92.51327063308727
    b  3  6 7 4 3  3 3 6 -11.119127614460503

**The right answer** is that `is_stable()` is false, and both kinds of `long_run` fail with `:unstable`. In exact fractions, the least-squares fit to these floats has a root of 1.0000000153. SPEC.md withholds long-run effects "whenever the fitted system is unstable", and rule 3 in NOTES.md says "never".

**The program** says that it's stable, with two roots of 0.9999999672 and a `root_error` of 3.6e-12. `long_run().effect("a", "a")` is -1.08e15, `long_run().mean("a")` is -4.17e14, and `sized_shock("a", 1.0).long_run().effect("a")` is -3.10e13.

The miss grows with the number of roots that are close together. This fit, also at lag 1, has a root of 1.000123. The program calls it stable, with a largest root of 0.999921, a `root_error` of 4.1e-11, and a long-run effect of a on itself of 3.70e13:

    a -1 -4 -2 -3 1 -1 -4 -2  0 -1 -312.34859746364174
    b -1 -3 -1  3 3  6  9  9 14 13   40.23014320236635
    c -2  0 -3  2 1 -1  1  2  6  5   21.390587885950374
    d  3  4  1  3 7  9 11 13 15 18   91.2774038455993

With six series, a root of 1.002 passed as stable. Sometimes `is_stable()` is true and `long_run` fails with `:overflow` instead, as for a = 3 2 7 6 8 9 8 11 -41.7793202533396 and b = -3 0 -1 -4 0 3 5 9 33.49786067902829, whose root is 1.0000000131.

README.md named this gap, but the spec allows no exception. Real data is unlikely to meet it: each last period above was solved for, to put the roots close together on both sides of 1, and 1 to 11% of such studies of two to six series got through. None of the other studies below did, including 12,000 of rounded polynomials, whose roots also gather near 1.

### For the owner to decide
README.md or NOTES.md names each of these, but they could hurt a user.
1. **A long cycle of seasons takes minutes.** Two series at lag 2 took 101 s to fit for a year of minutes with 1,440 seasons, and 13 ms without seasons. Three years of hours with 8,760 seasons took 524 s, and 57 ms with 168. Should such cycles be quick?
2. **Series that wander usually get long-run effects, with no warning in the result.** Of 500 pairs of 200-period random walks at lag 1, 455 counted as stable. A shock of 1 had a median long-run total of 36, where the true one has no limit. Should these be withheld too?
3. **Intervals from a short history are too narrow.** For two series at lag 2, the next period's 95% interval held the outcome 84% of the time with 15 periods, as in README.md's example, 90% with 30, and 96% with 200 (1,000 studies each). Should they allow for the error in the equations?
4. **One wild first or last value is refused with a misleading reason.** Take the orders and prices of the ticket's shop at lag 1, and make the first or last price 1e20, as a file's mark for a missing value might be. The fit says that prices follow "exactly from the other series or from the past". The same value in the middle is fitted. Should the reason point to the value?

### What was tried, and was right
- The numbers from every call on a dataset, model or sized shock were compared with a separate 90-digit least-squares fit, to four digits, on 3,000 studies. They had 1 to 3 series, lags 0 to 3, trends, seasons and delayed inputs, and as few rows as are allowed. The data included counts, rare events, random walks, growth by up to 1e11, levels of 1e9, wild values, a mark such as 999999 in every series at once, series alike to eight digits, and mixed units. Four stable systems with a root within 1.1e-6 of 1 were counted as in doubt, as NOTES.md allows.
- So were the 6,854 that could be fitted of 12,000 studies of steps, pulses, cycles and small counts, which have many ties. Nothing panicked. In both sets, the only other difference was that a repeated root of 0 can be reported as a small number, such as 0.0005.
- The ticket's shop was given sized shocks from 5e-324 to 1.7e308, falls, 0 and -0, by each measuring series.
- The time for forecasts and sized responses grows in step with their length, and a million periods took under a second.
- README.md's first example runs in a new project that adds the package.
