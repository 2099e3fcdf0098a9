# Reviews

## 2027-01-08, of d51e347

One bug, in how far some answers are simplified. I saw no answer with the wrong value, no untaught
rule offered, no lost worksheet and no panic.

### Bug: the logarithm of a root can end in a fraction that isn't canceled

With every rule ticked, type each of these, and open its answer under "The one they missed".

| Input | The right last line | The page's last line |
|-|-|-|
| `ln(sqrt(3x))` | 1/(2x) | 3/(2 · 3x) |
| `ln(sqrt(x/2))` | 1/(2x) | 2/(4x) |
| `ln(sqrt(x^3))` | 3/(2x) | 3x²/(2x³) |
| `ln((2x)^(1/3))` | 1/(3x) | 2/(2 · 3x) |

The values are right. But README.md says that answers are tidied by algebra, and none of its limits
covers these: they take no identity, large number or exponential. The worksheet's answer key and its
LaTeX have 3/(2 · 3x) too, so a student who writes 1/(2x) doesn't match the key.

A tutor can meet this without typing any of them. `ln(sqrt(x))`, which is in the bank, gets twelve
fresh problems, and all twelve end like this. The first three end as 3/(2 · 3x), x/x² and 2/(4x).
A fresh problem's answer is meant to differ from the missed one's and from the others'. Yet six of
the twelve (numbers 1, 3, 8, 9, 10 and 11) have the missed problem's own 1/(2x), left uncanceled.

### For the owner to decide

Each says what the page does today. I've left out the limits that you've already accepted.

1. **Should these be refused, as `e^2x` and `3x2` are?** Each gets the answer to a problem that she
   probably didn't mean, and only the reading beside the field shows it.
   - `e^πt` and `e^pix` are e^π times the variable, with the answer e^π.
   - `tan−1 x` and `sin-1(x)`, pasted with their superscripts lost, are tan(−x) and sin(−x).
   - `ln(x + 1)^2` is the square of the logarithm. Many textbooks mean ln((x + 1)²).
2. **May a fresh problem be the missed one in disguise?** Answers only have to differ as they're
   shown. So the first for `log_2(x^2)` is ln(x⁴)/ln(4), which is the same function. `4^(1/x)` gets
   2^(2/x), and five of the twelve for `ln(ln x)`, such as ln(ln(x²)), have its derivative.
3. **Are the untidy answers under README.md's limits good enough for an answer key?** They reach
   ordinary problems. `x/e^x`, the sample beside Quotient rule, ends as (1 − x)eˣ/e²ˣ. `(x/100)^5`
   ends as 5 · 1 · (1/100) · (x/100)⁴, and `(3x)^20` as 20(3x)¹⁹ · 3 · 1.

### What I tried

All of it was on the built page, in Chromium.

- **Answers.** About 5,600 random formulas, half with Quotient rule unticked. I read the drawn
  formulas back with a separate evaluator, and compared every line of about 20,000 worked answers
  with a numerical derivative.
- **The bank.** I typed all 2,483 problems, a quarter of them with Quotient rule unticked, and
  checked their answers and fresh lists for wrong values, repeats and shortfalls.
- **Patterns and filters.** About 1,400 searches in 14 letters, most under random untaught rules.
  No card used an untaught rule, and each of 2,388 "loosen" links offered as many as it said.
- **Reading.** About 150 textbook spellings and slips, zeros, nine-digit numbers, and the longest
  and deepest formulas. The slowest, 29 nested tangents, took two seconds with its answer open.
- **The worksheet.** Moving a problem past held ones, two windows, Clear twice and Undo twice, a
  reload, full storage, the whole bank on one sheet, the LaTeX and the print layout. I didn't
  compile the LaTeX or print on paper.

## 2027-01-08, second review, of 8b848e8

One more bug, also in how far answers are simplified. The code hasn't changed since the review
above. I saw no wrong value, wrong match, wrong highlight, lost worksheet or panic.

### Bug: six of the bank's quotients end in a fraction that cancels, three of them to 1 or −1

With every rule ticked, type `(x^2 - 1)/(x - 2)`, an ordinary quotient rule exercise. The bank's
first and third offers are the first two rows here. Any row can also be typed.

| Problem | The right last line | The page's last line |
|-|-|-|
| `(x^2 - 1)/(x - 1)` | 1 | (x² − 2x + 1)/(x − 1)² |
| `(x^2 - 1)/(x + 1)` | 1 | (x² + 2x + 1)/(x + 1)² |
| `(x^2 - 1)/(1 - x)` | −1 | (−x² + 2x − 1)/(1 − x)² |
| `(x + 1)/(x^2 - 1)` | −1/(x − 1)² | (−x² − 2x − 1)/(x² − 1)² |
| `(x - 1)/(x^2 - 1)` | −1/(x + 1)² | (−x² + 2x − 1)/(x² − 1)² |
| `(1 - x)/(x^2 - 1)` | 1/(x + 1)² | (x² − 2x + 1)/(x² − 1)² |

The values are right. But README.md says that answers are tidied by algebra, and none of its limits
covers these. The worksheet's LaTeX has the same answers, so a student who writes 1 doesn't seem to
match the key. The first problem is just x + 1, so it needn't practice the quotient rule that its
card names. Fresh problems with such a hidden factor are left out, but the bank's aren't.

A typed problem does the same: `(x^2 - 4)/(x + 2)` ends as (x² + 4x + 4)/(x + 2)², and not as 1.

The earlier review's bug also reaches a textbook favorite. `ln(sqrt((1 + x)/(1 - x)))` ends as
(1 − x)/((1 − x)²(x + 1)), where it should be 1/((1 − x)(x + 1)).

### For the owner to decide

1. **Should the bank offer a constant in disguise?** It has sin(x) csc(x), cos(x) sec(x) and
   tan(x) cot(x), which are all 1. With no identities, the first ends as
   (cos(x) − sin(x) cot(x)) csc(x), and not as 0. It's the fifth offer for `sin(x) cos(x)`.
2. **Should a number that divides a whole sum be canceled?** Fourteen of the bank's answers keep
   one. `sqrt(x^2 + 2x + 6)` ends as (2x + 2)/(2√(x² + 2x + 6)), and `4 ln(4x + 6)` as 16/(4x + 6).
3. **May a fresh problem have a root that comes out exactly?** The first three for `sqrt(x^3)` are
   √(x⁴), √(x²) and √(x⁶), which are x², |x| and |x|³. The first for `sqrt(2)x` is x√4.

### What I tried

All of it was on the built page, in Chromium.

- **Matching.** 829 patterns with blanks, against a separate matcher over the whole bank. Each was
  typed again, shuffled and in another letter, and gave the same list in the same order. On about
  66,000 cards, the highlighted formula was still the problem, and each highlight fit the pattern.
- **The bank's answer key.** I read back the LaTeX of all 2,483 problems and answers, compared it
  with the screen and with numerical derivatives, and looked for common factors and constants.
  I didn't compile it, since this machine has no LaTeX.
- **Answers.** About 2,200 formulas full of roots, repeated pieces and nested fractions, and their
  fresh problems, at negative values of x too. I also read the answers to about 120 textbook
  problems, with decimals, π and other bases among them.
- **The address.** Back, Forward, reloads, the examples, an empty search and broken escapes.
- **The controls.** Dragging the slider's ends together and apart, bursts of More and Back on a
  slowed processor, a phone's width, and dark mode.
- **The worksheet.** Moving problems by mouse and keyboard, unticking a rule during a move, a double
  click on Remove, blocked storage, and printing to PDF from dark mode. A sheet of 607 problems
  that was saved by the first version (1e7b293) opened unchanged, with its rules.
