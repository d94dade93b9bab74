# Reviews

## 2027-01-09, at 5b1a969 (issue 17)

I found two bugs, both in `fit`. Every example of either had very large and very small slopes, some
10^12 or more apart. Below, all entries are pure numbers, the noise is `:deviations`, and rows and
unknowns count from 0. The right answers are from exact fractions.

### Bug 1: a fit can return a wrong covariance, without warning
Rule 9 rules that out. README.md gives a covariance 12 digits with precisions 10^10 apart, and its
limit of 10^18 deviations is only on the state and the misfit.

**a. An unknown is reported as 10^10 times as precise as it is.** Here e is 6e-17, which is about what
a float gives for the cosine of a right angle.

| Slopes | Measurement | Deviation |
|-|-|-|
| 1, 1, -1, 0 | 0 | 1e-10 |
| 0, 0, 0, e | 0 | 1 |
| e, 0, 0, 1 | 0 | 1 |
| 1, 1, 0, e | 0 | 1e-10 |

- Right: unknown 2 is measurement 3, minus measurement 0, minus measurement 1. So its variance is 1.
- Got: its variance is **2e-20**. If measurement 1 is 1, that unknown should be -1, and comes back as 0.
  (That state is past README.md's 10^18, but the tiny variance tells the user to trust it.)

**b. The case that the last ticket settled.** Two very precise rows differ only by rounding, and rough
ones keep the columns apart. The ticket and NOTES.md say that it's "right for the numbers as given".
- Input: the slopes `[[1, 0, 0], [0, 1, 0], [0, 0, 1], [1e-16, 1, 0], [1, 1e-16, 1], [1, 0, 1]]`, the
  measurements `[0, 1, 0, 0, 0, 0]`, and the deviations `[1, 1, 1, 1e-40, 1e-40, 1e-40]`.
- Right: the variances are 2e-16, 2e-48 and 2e-16, since row 4 minus row 5 measures unknown 1.
- Got: **0.5, 5e-33 and 0.5**, and all 720 orders of the rows are wrong too.

**c. It also happens when all the deviations are equal.**
- Input: the slopes `[[0, 1e-10, 0], [1e-10, 1e10, 0], [-1, 1e-10, 1e10], [-1, 0, 1e10]]`, with every
  measurement 0 and every deviation 1.
- Right: unknown 1's variance is 6.67e19. Row 0 gives it 1e20, and row 2 minus row 3 gives it 2e20.
- Got: **1e20**, and the other two variances are also half as large again as they should be.

### Bug 2: a fit is refused just for the order of its measurements
- Input: the slopes `[[0, 0, 0, -1], [1, -1, 1e16, 0], [0, -1, 1e-16, 1e16], [1, 1e-16, 1e16, -1],
  [0, 0, 0, 1], [0, 1, 0, 0]]`, with every measurement 0 and every deviation 1.
- Right: a state of zeros, in which unknown 1's variance is 5/7. By rule 9, the order can't matter. This
  isn't near README.md's limit for dependent columns: rows 0, 1, 2 and 5 stay independent if every slope
  changes by half, and are accepted by themselves.
- Got: **`:undecided`**. With rows 0 and 5 swapped it's accepted, but that variance is 1, as in bug 1.
  Of the 720 orders, 240 are refused, and the other 480 are wrong.

### Named gaps that could hurt a user, for the owner to decide
- **A fit past 10^18 deviations is returned, and not refused.** Take the slopes `[[1, 0], [0, 1], [1, 1]]`,
  the measurements `[1e35, 1, 1e35]` and deviations of 1. Unknown 1 should be 2/3 and the misfit 1/3, but
  they come back as 1 and 0. Nothing tells the caller that every digit is gone.
- **A negative power has no check.** `[[1000000.1, 1000000], [-1000000.2, -1000000.1]]` to the power -2
  has 102 on its diagonal, where 100.00000005 is right.
- **A singular matrix's determinant can look large.** `[[1, 2, 3], [4, 5, 6], [7, 8, 9]]` times 1e7 gives
  -3352761.27, and not 0. The owner has already accepted this one.

### What I tried, and found right
All of it was through a separate program that added the package.
- 100,000 random joins, against `from_table` on the joined table, with fractional and huge exponents,
  NaNs and infinities. Half of the 50,000 `beside`s were conflicts, and every loop matched.
- 270,000 small inverses and 30,000 determinants, against exact fractions: sparse, singular, tied and
  badly scaled. The few entries that stood out, and that I followed up, were within rounding.
- Some 3,000 banded, sparse and kernel matrices of up to 300x300, and 17 kinds at 1000x1000. None was
  wrongly refused, and the slowest inverse took 7.5 s on a busy machine.
- 4,000 nearly singular covariances, whose factors and distances had 15 digits.
- 180,000 small fits against exact fractions, and two million more that were screened by reordering
  them. Only the bugs above came of it. 131 larger fits to known states were none of them refused:
  smoothers, splines, networks and polynomials, with up to 200 unknowns or 100,000 measurements.
- The largest and smallest Int as powers, and `stet prove deps`, which proves all 240 claims.

Three things aren't bugs, but may surprise a user:
- A caller's `const` can't have a fractional exponent. `const drift = meter.per(second.power(1, 2))`
  doesn't compile, and the message is about a `Frozen` that the caller never wrote.
- Each join copies both sides, so growing a vector by one entry 10,000 times takes 3 s.
- A power that overflows gets NaNs in its other entries: `[[2, 0], [0, 1]]` to the 2048th has two for its
  zeros.

## 2027-01-09, at 5e4cdd5 (issue 20)

The code hasn't changed since the review above. I found that its bug 1 doesn't need extreme slopes, and
I found one new bug, in inverses and determinants. As above, all entries are pure numbers, rows and
unknowns count from 0, and the right answers are from exact fractions.

### Bug 1 again: a wrong covariance, from small whole slopes and equal deviations
Take a quantity that grows by a factor b at each of n steps. Row 0 measures unknown 0, and each row i
from 1 to n - 1 measures unknown i minus b times unknown i - 1. One more row is a copy of row n - 1, with
a slope of 1 for unknown 1 as well. Every measurement is 0, and every deviation is 1.

The last two rows differ by just unknown 1, so they measure it with a variance of 2. Its fitted variance
has to be less than that, by rule 9.

| b | n | Unknown 1's variance | Got, without warning |
|-|-|-|-|
| 1000 | 12 | 1.999996 | **1000001** |
| 10 | 31 | 1.961165 | **101** |
| 2 | 100 | 1.428571 | **5** |

Those are the variances that it would have without the last row. In the third case, every slope is 0,
1 or -2.

### Bug 3: a matrix is called singular, and its determinant is 0, just for its order or scale
- Input, where d is 1.00000001:
  `[[1, d, 1, 0, 0], [1, 1, 1, 0, 0], [1, 1, -1, 1, 1], [0, 0, 1, 1, 1], [0, 1, 1, 1, d]]`.
- Right: it has an inverse, and its determinant is 3 (d - 1)^2, or 3.0e-16. That's small, but it isn't
  rounding: changing every entry by a part in 10^15 moves it by under a millionth of itself.
- Got: `inverse` and `power(-1)` fail as **`:singular`**, and `determinant` is **exactly 0**.
- Rule 7 says that order and scale can't matter. But it's inverted, and its determinant is right to seven
  digits, if it's transposed, if rows 3 and 4 are swapped, or if row 4 is multiplied by 10. Of the 14,400
  orders of its rows and columns, 270 fail, and the rest give both answers to seven digits.
- `[[0, -1, 1, 1, 1], [2, 0, 0, 1, d], [0, 0, 0, 1, 1], [1, 1, 1, 0, 0], [d, 1, 1, 0, 0]]` does the same
  in 1,560 of its orders. Its determinant is 2.0e-16.

It's rare. I saw it only in matrices of 5x5 or more that were built to be nearly singular in two or more
ways at once.

### Named gaps that could hurt a user, for the owner to decide
- **One more measurement can make a fit `:undecided`.** The growing quantity above is refused with b and
  n of 1000 and 10, of 10 and 24, or of 2 and 75, and is accepted without its last row. NOTES.md allows
  a refusal where nine digits can't be found. But README.md gives that limit under precisions more than
  10^10 apart, and these are all equal.
- **A fitted covariance can be accepted, and give a distance that's 5% off.** Fit a line through 400 Unix
  timestamps, a second apart from 1800000000, with deviations of 1. Moving the line by 1 is a squared
  distance of 400, but `fit.covariance.squared_distance([1, 0])` is 380.1. With 300 timestamps the
  covariance is refused. README.md warns of the rounding, but a caller sees nothing wrong.

### What I tried, and found right
All but the demo was through a separate program that added the package.
- 50,000 small fits under correlated noise, some of it nearly singular, and 110,000 with deviations,
  against exact fractions. Ten were wrong, and all ten are past README.md's 10^18 deviations.
- 70,000 fits of up to 24 unknowns, against 400-digit arithmetic: sparse ones, smoothers, peaks, decays
  and chains. Only the chains gave wrong answers, as in bug 1, and one was refused for its order, as in
  bug 2.
- 33,000 inverses and determinants of up to 14x14, against exact fractions, including circuits and
  saddle points. The 14 inverses that stood out were within rounding. Bug 3 came from a million more
  shuffles of matrices with nearly singular blocks or long chains.
- Distances, fits and inverses with all their numbers scaled alike, over nearly a float's whole range.
- 1000x1000 tables that were full, nearly blank or in conflict, with whole and fractional exponents. Each
  took under half a second. Also printing, `==`, vectors of a million entries, and the demo.
- Eleven kinds of 1000x1000 covariance, and 18 fits to 100,000 measurements, for time and refusals. One
  was slow: with a diagonal of 1 and all other entries 1e-160, an inverse took 22 s and a determinant 13 s.
