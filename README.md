# Problems With This Shape

This is a web page for calculus tutors. When a student can't differentiate a formula, you type it
in, and the page offers more problems like it, using only the rules that you've taught. It makes
some of them fresh from the missed problem, and finds others of the same shape in a generated bank.
You can see each one worked line by line, and print the ones that you pick as a worksheet.

## Starting it

The page is written in Stet, and you need Stet and Node 22.15 or later to start it. Run this in the
project's folder, and then open the address that it prints.

    stet run --watch

To put the page on the web, run `stet release`, and serve site/dist at the top of a site. It runs
wholly in the browser, with no server of its own. It draws its formulas as MathML, in the device's
own math font. Stet's pages are experimental, and this one has only been tried in Chromium.

## From a missed problem to a printed worksheet

Suppose that a student has stumbled over sin(t²), and hasn't yet met the product or quotient rule.

1. Type `sin(t^2)` under **The problem they missed**. The page shows how it has read that, beside
   the field.
2. Under **Rules already taught**, untick **Product rule** and **Quotient rule**.
3. Look at the two lists, which show three problems at a time. **Fresh problems like it** begins
   with cos(t⁴), sin(t³) and cos(t²). Below it are the bank's **22 problems with this shape**,
   beginning with 6 sin(t²), with the matching parts highlighted. The page says that 11 more are
   held back for the rules that you unticked.
4. Answers are hidden until you ask for them. Press **Answer** on sin(t³), and it's worked line by
   line, down to 3t² cos(t³).
5. Press **Add** on cos(t⁴), sin(t³) and 6 sin(t²).
6. Open the **Worksheet (3)** tab, tick **Include the answers**, and press **Print**.

The printed sheet has these problems and answers.

| | Problem | Answer |
|-|-|-|
| 1. | cos(t⁴) | −4t³ sin(t⁴) |
| 2. | sin(t³) | 3t² cos(t³) |
| 3. | 6 sin(t²) | 12t cos(t²) |

## How far you can trust it

It's proved that no line of an offered answer names a rule that you've unticked, that a search
finds just the problems that contain your pattern, and that reordering a sum or a product changes
neither list.

It's only tested that the answers are right and are simplified. So are reading what you type,
drawing it and saving it. [What's proved and what's tested](#whats-proved-and-whats-tested) has the
detail, after the page's rules and limits.

## Typing a formula

The functions are sin, cos, tan, sec, csc, cot, arcsin, arccos, arctan, ln, log, exp and sqrt. A
formula can have 120 characters, and a number can have nine digits. Whatever is missing from a
half-typed formula is a blank.

### The variable

**A worked answer is always a derivative in the letter that you named, if you named one.**

- **The variable can be any one Latin or lowercase Greek letter except e, E and π,** and the
  problems are shown in it. Capitals count, so `t/T` is refused for having two variables. But a name
  such as `SIN` can be in capitals, and `E` is e.
- **Only a name may come before an equals sign.** That's one letter (`theta` counts as one), perhaps
  with primes, and perhaps then one letter in brackets, as in `y`, `V`, `y'` and `f(x)`. It can also
  be `dy/dx`, in other letters too. Any other text with an equals sign, or with two, is refused as
  an equation.
- **`d/dx` may lead the formula, in any letter that can be the variable,** as in `d/dθ` and
  `d/dtheta`. That, and a name with its equals sign, are all that the page drops from what you type.
- **The letter after `d/d`, and the one in the brackets of `f(x)`, name the variable.** The text is
  refused if two such letters differ, or if one isn't the formula's, as in `d/dx y^2`. So is a
  letter that can't be the variable, as in `f(e) = e^2` and `d/de e^2`. But with an exponent, `+`,
  `*` or `/` after it, `d/de` begins a formula in d, as in `d/de^d`. A formula with no letter of its
  own is shown in the named one. The `y` of `y =` names no variable.

### Text that has two readings

The page picks one reading, so check the one that it shows.

- **A product has one sign and one fraction bar,** so `1/x * sin x` is `sin(x)/x`, and `1/2x` is
  `x/2`.
- **A function with no brackets takes a coefficient and one more factor.** So `sin 2x cos x` is
  sin(2x) cos(x), `sin 2(x + 1)` is the sine of 2(x + 1), and `√2 x` is √(2x). It stops at a `*`, a
  `/` or another function's name, other than sqrt and exp, so `sin x/2` is half of sin(x).
  `√2(x + 1)` is √2 times x + 1.
- **An exponent after a function's brackets raises the function,** so `ln(x + 1)^2` is the square of
  the logarithm. The exponent 1/2 is a square root, so `x^(1/2)` is `sqrt(x)`.
- **A logarithm's base goes straight after `log`.** Write it after an underscore, with or without
  brackets or braces, as in `log_2 x` and `log_{10}(x)`, or with an opening bracket straight after
  it, as in `log2(x)`. The logarithm of u to base b is read, shown, searched for and worked out as
  `(ln(u)/ln(b))`. With no base `log` is `ln`, so `log2x` is ln(2x), and `log10 x` is ln(10x). An
  underscore with no base straight after it is a blank.
- **Notation that the page doesn't know may be read as a product.** `sinh(_)` is sin(h) times a
  blank, since h can be the variable.

### Text that's refused

- **An exponent can't run into the variable.** Numbers and π after `^`, or a `#`, with or without a
  sign, are refused if they run up to the variable with no space, as in `e^2x`, `e^-πt` and `e^2πt`.
  Write `e^(2x)` for e²ˣ. `e^2 x` and `e²x` are e² times x, and an exponent on a function's name, as
  in `sin^2x`, needs no space.
- **An inverse can't lose its superscript.** sin, cos, tan, sec, csc, cot or `trig` is refused if a
  minus sign and the number 1 come next, as in `tan−1 x`. Write `arctan(x)` or `tan^-1 x`. `sin -x`,
  `sin -10x`, `sin(-1)` and `arcsin -1` are read as they stand.
- **A number that may not be a factor is refused.** That's one straight after the variable, e or a
  closing bracket, as in `3x2`, and one that follows another with only spaces between, as in
  `10 000x` and `2 1/2`. But a number can follow an exponent, as in `x^2 3`. Neither rule applies to
  one that has an exponent of its own, as in `x2^x`, or that begins a function's argument, as in
  `log_{2}3x`. `x 2` is 2x.
- **A root can't have an index.** A whole number in square brackets straight after `sqrt` or `√` is
  refused, so write `x^(1/3)` for `sqrt[3](x)`. With a space, `sqrt [3](x)` is read as x√3.
- **A logarithm's base must be a whole number from 2 up.** Any other is refused, as in `log_e(x)`,
  `log_#(x)` and `log_-2(x)`.
- **A bare zero can't be under a fraction bar,** as in `x/0` and `1/(0/x)`. But a formula that has
  no value isn't always refused. `x + 1/(1 - 1)` is given the answer 1, and `(-2)^x` gets one with
  ln(−2) in it.

## Searching the bank

The bank has 2,472 problems. None is a constant in disguise, such as sin(x) csc(x), or has a factor
that two polynomials hide on both sides of a bar. You can still type such a problem, and keep it on
the worksheet.

**A problem in the bank that matches, is taught and is within the chosen depths is offered.** The
one that you typed is left off the shortlist, and is worked out below it, under "The one they
missed", if it's taught and isn't huge. The search is kept in the page's address.

### Patterns

You can leave blanks in a formula, which makes it a pattern.

| Type | For | So that | Finds |
|-|-|-|-|
| `_`, which is drawn as an empty box | any expression | `sin(_^2)` | sin((x + 1)²) |
| `#` | any constant | `e^(#x)` | e⁻²ˣ |
| `?a` | a named expression | `?a/(1 + ?a)` | ln(x)/(ln(x) + 1) |
| `trig` | sin, cos, tan, sec, csc or cot | `x trig(x)` | x sec(x) |

- **A named blank used twice stands for the same expression both times.** `?A` isn't `?a`, and `?ax`
  is one blank, named ax.
- **Reordering a sum or product, or renaming the variable, never changes what matches.** Nor does
  putting `y =` or `d/dx` in front.
- **A pattern can match any part of a problem,** including some of a sum's terms or a product's
  factors, and one blank can take several.
- **Matching goes by structure and not by value.** So `x*x` isn't `x^2`, and `#x` doesn't find −x or
  x/2. `e^(#x)` doesn't find e⁻ˣ, and `sin(#x)` doesn't find sin(x/2). Nor does `sin(x)/x` find
  2 sin(x)/x, whose 2 is above the bar.

### Loosening

If a formula has no blanks and fewer than three others in the bank contain it, it's loosened until
there are three, if that can be done, and the page says so. Those that your filters hold back count
toward the three. A loosened search goes by overall likeness, so the one or two problems that
contain just what was typed can be on a later page.

A pattern with blanks is never loosened for you. A "loosen" link keeps your letter, and says how
many problems it would offer.

## Taught rules and depth

**No problem is offered whose worked answer uses a rule marked as untaught.** Apart from a constant
over a formula, a problem has one worked answer, and is held back even if another method would avoid
the untaught rule. The derivative of x counts as the power rule, sin(3x) needs the chain rule, and
x/2 doesn't need the quotient rule.

The slider chooses the depths of nesting that are offered. Its top means "4 or more", though a card
gives its own depth.

### A constant over a formula

A fraction with the variable only below its bar is worked as a negative power, wherever the working
comes to it:

- **always,** if what's below is x, √x or a constant power of x, with or without constant factors
- **whatever is below,** while Quotient rule is unticked.

It then doesn't count as needing the quotient rule, in either list, under "The one they missed" or
on the worksheet. It needs what the power does, so 5/(x + 1) needs the chain rule instead. Any other
fraction with the variable below its bar takes the quotient rule. That includes the ln(x)/x that log
differentiation makes of x^(1/x).

One line rewrites it. Constant factors go in front, so 3/(4x²) becomes (3/4)x⁻². If what's left is a
root or a constant power, its exponent changes sign, so 1/√(1 − x²) becomes (1 − x²)^(−1/2).
Anything else gets the exponent −1, so 1/eˣ becomes (eˣ)⁻¹.

The page follows the tick at once, and still shows, searches for, prints and saves the problem as a
fraction. **Ticking or unticking Quotient rule never changes what a pattern matches, any problem's
depth, or the value of its answer.**

## An answer's last line

**The last line has a value wherever the line above it does.** It doesn't state a domain, and can
have values where the problem has none.

It's tidied by algebra alone, and has its like terms collected. It uses no identities, so ln(x²) and
ln(x) aren't seen to be alike. Nor are √(2²ˣ) and 2ˣ, though √(e²ˣ) and eˣ are.

**The last line is canceled.** Within the limits below, none of its fractions has any of these on
both sides of the bar:

- **a whole number above 1.** One that divides every term of a sum counts, unless it's inside a
  power, a root or a function. So 16/(4x + 6) becomes 8/(2x + 3), but −4/(4x + 6)² stays.
- **powers of one base, where one exponent is a constant multiple of the other.** So eˣ/e²ˣ becomes
  1/eˣ, and √2/2 becomes 1/√2, but √3/6 stays.
- **a factor that two polynomials share,** written out or hidden. They can be polynomials in x, or
  in whatever else they hold, such as π, eˣ and sin(x).

### Limits on tidying and canceling

- An answer isn't tidied at all if it divides by zero.
- A piece of an answer stays as it is if it would take a number over a billion, as in 60(3x)¹⁹ and
  99998 · 99999, and it may then not cancel. The rest is still tidied.
- A hidden factor is only found in polynomials up to degree 100 in the answer, with up to 200 terms
  and no number over a billion once they're multiplied out. The degree is lower if they hold high
  powers of several things, such as x and sin(x). Nor is one found that depends on what a root's
  square is, as in (x² − 2)/(x − √2).
- What's under a root only cancels as a whole, unless it's one power and no sign would be lost. So
  x²/√(x³) becomes √x, but x/√(x²), x/√(x² + x) and √x/√(2x) stay.
- A root of a root, or of a fractional power, may not cancel. `sqrt(x sqrt(x))` ends as
  3√x/(4√(x^(3/2))), and `sqrt(x)/sqrt(sqrt(x))` as √(√x)/(4x).

## Fresh problems

A formula with a variable and no blanks gets up to twelve fresh problems. The taught rules and the
depths apply before the twelve are chosen. The page says when there are fewer than three, and why
when there are none. **With the same filters, a problem always gets the same fresh ones in the same
order.**

### What changes

Each is the missed problem with only these changes:

- **A number becomes another,** from 2 to 9 or up to twice its size. Signs stay, and a fraction
  stays a fraction, in lowest terms. e and π stay as they are.
- **A function becomes another under the same tick,** as sin becomes cos.
- **A term of a sum, or the whole formula, gains a coefficient** from 2 to 9. The variable, where it
  has no exponent, gains such a coefficient or exponent. The x² in sin(x²) isn't a term.

A piece that appears twice, other than a number or the bare variable, changes alike in both places.
Some of a sum's terms or a product's factors count as a piece, as 2x does in `e^(2x) + e^(-2x)`. A
term that also appears as something else, as eˣ does in `e^x/(1 + e^x)`, gains no coefficient. A
problem gains one thing at most, apart from a coefficient in front.

### What's fit to set

- **A fresh problem needs exactly the missed problem's rules under Functions and Combining, and is
  never that problem.** It has its depth or one more.
- **It has real values on some interval, and isn't a constant in disguise.** It's left out if the
  page can't tell.
- **The changes create no like terms, repeated factors, or equal factors above and below a bar.**
  That includes a factor that two polynomials in x hide, as in (x³ + 1)/(x + 1). Any that the missed
  problem had may stay, as in `x^2 sqrt(x)`.
- **No root in it comes out exactly,** unless the missed problem has one that does. That's a root
  whose value is a whole number or a fraction, as with √4 and 8^(2/3), or a root of a power whose
  exponent it divides, with or without a coefficient, as with √(5x²) and √(e²ˣ).
- **Its answer differs in value from the missed problem's and from every other in the list,**
  somewhere that both have a value. So `4^(1/x)` doesn't get 2^(2/x). Of two with the same answer,
  the earlier stays.

### Their order

First come those where only numbers and functions changed, and then those that gained something.
Last come those that are the missed problem, or an earlier one, with another coefficient in front.
If the missed problem has three numbers or more, each of the first three changes at least two, if it
can.

### Limits on fresh problems

- If a problem has many variants, the page tries a fixed sample of them. Where very few are fit, as
  for x² + x³ + … + x¹⁴ with no constant multiples, it can wrongly say that there are no more.
- A root isn't seen to come out exactly if its square is multiplied out, as in √(x² + 4x + 4).
- Fewer common factors are seen in a fresh problem than in an answer, so (x − 4)/(√x − 2) and
  (3/x + 3)/3 can be offered.
- Two answers count as the same if floating-point arithmetic can't tell them apart at 64 points.
- A formula that's nested a dozen deep or more can take a second or two to get its fresh problems.
  So can one with half a dozen fractions in exponents, one inside another.

## The worksheet, and what the browser remembers

You can reorder the worksheet, print it with or without answers, or copy it as LaTeX. A formula
that's too wide for the paper is printed smaller, however small that makes it.

**A problem that's added to the worksheet never goes missing without a word.** It's hidden, and
counted as held back, for as long as one of its rules is marked as untaught. If its saved text can't
be read, that text is kept, and is listed on the worksheet's tab.

The browser remembers the taught rules and the worksheet. **If either can't be read, the page says
which, on both tabs.** It then starts from every rule ticked, or from an empty sheet, though a page
that's already open keeps what it had. The notice stays until you dismiss it or reload, whatever is
saved meanwhile, and isn't printed. Storage that's been erased, or changed into something that the
page could have saved, isn't noticed.

## What's proved and what's tested

Anything that this section doesn't call proved is only tested. Three gaps apply throughout:

- **Nothing proves that an answer is right, or fully simplified.**
- **The proofs start once your text has been read, and stop before anything is drawn.** Reading,
  drawing and storage are only tested, as is passing your search and filters to the proved code.
- **The proofs rely on some code that's only tested,** such as listing a formula's parts, putting
  them in order and measuring depth. They don't show that the page never crashes or hangs.

### The variable's letter

- Proved: the page chooses a letter that agrees with every one that you named, and with the
  formula's own. It refuses the letters just when two differ, or one can't be a variable.
- By design: the search and the fresh problems never see the letter.
- Only tested: finding those letters in your text.

### Matching

- Proved: shuffling a formula's sums and products, at any depth, gives the same matches in the same
  order. That goes for what you type, and for the bank's problems.
- Proved: every problem that a search finds contains your pattern with its blanks filled in, with
  one expression for each name. That may be the whole problem, a part of it at any depth, or some of
  a sum's terms or a product's factors.
- Proved: a problem is highlighted just when it matches. Each highlight is such a match, and marks
  what filled each blank. Highlighting may reorder or regroup a sum or product, but changes nothing
  else.
- Only tested: that a minus sign or a divisor can go anywhere among a product's factors.
- Only tested: that a named blank finds an expression that's written in two orders, such as x + 1
  and 1 + x.
- Only tested: that a problem with several matches has each outermost one highlighted.

### The bank's shortlist

- Proved: a search finds each matching problem exactly once, except the one that you typed. If the
  search was loosened, that's true of the looser pattern.
- Proved: it's loosened only if the formula has no blanks and fewer than three others contain it,
  and it then finds three or more. That's counted before your filters, which can hold them all back.
- Proved: the shortlist's pages hold just the matches that are taught and within the depths, in the
  search's order. The counts of those that are held back are right, and so are the rules it blames.
- Only tested: the ranking, and the choice of looser patterns, including that they still find
  whatever contained the typed formula.
- Only tested: that the bank has no constant in disguise. Every graph in it is checked for a slope.

### The rules that a problem needs

- Proved: in both lists and on the worksheet, no line of a worked answer names an untaught rule. The
  rules on a card are exactly those that its lines name.
- Proved: each line names just the rules that a textbook would use on the line above it. What a
  textbook would use is written in calculus/textbook.stet, and is taken on trust.
- Proved: the working skips no sum, function or power that holds the variable, however deep it is.
  Some line names the rules for each. This doesn't cover x, √x or a constant power of x.
- Only tested: that it doesn't skip those either, or a product, a quotient or a constant. Each
  problem's rules are compared with an independent reading, with Quotient rule ticked and unticked,
  for the whole bank, over 5,000 short typed problems and random longer ones.
- Only tested: that "The one they missed" is held back when it's untaught.

### The Quotient rule tick

- Proved: however a problem is worked, it keeps its depth, its place in the bank and the patterns
  that it matches.
- By design: the search is run on a bank that no tick changes.
- Only tested: that the page lists the same matches in the same order, and that a constant over a
  formula is rewritten as it should be.
- Only tested: that the answer has the same value either way. The two answers are compared with each
  other and with the graph's slope, at sample points, for random formulas and for 400 constants over
  roots and powers. In the bank they're the same formula.

### Answers

- Only tested: that they're right. Each answer in the bank, and each line on the way to it, is
  compared with the slope of its graph.
- Only tested: that the last line is canceled, and keeps its value. A separate check looks for
  numbers, powers and polynomials in x on both sides of each bar. It's run on the whole bank, on
  about 5,000 combinations of pieces and on random formulas. For the last two, the last line's
  values are compared with those of the line above, at negative x too.

### The fresh list

- Proved: a fresh problem's worked answer names the same Functions and Combining rules as the missed
  problem's. It isn't the missed formula, even reordered.
- Proved: there are at most twelve. Each has the missed problem's depth or one more, is within the
  chosen depths, and can be added to the worksheet. No two answers are written the same, and none is
  written the same as the missed problem's.
- Proved: each answer passed the page's check that it differs in value from the missed problem's and
  from each earlier one. That check compares them at sample points, and is only tested.
- Proved: if the page finds an exact root in one, it finds one in the missed problem. Finding them
  is only tested.
- Those four hold because each problem is checked before it's listed, so an empty list would pass.
- Proved: shuffling the missed problem's sums and products gives the same list.
- By design: the list depends only on the formula and the filters.
- Only tested: that there are enough, their order, the reasons that are given for too few, and that
  the page shows the same list after a reload.
- Only tested: that just the allowed changes are made, that they create no like terms or repeated or
  canceling factors, and that each problem has real values and isn't constant. The changes and the
  order are compared with an independent reading, for a fifth of the bank and for random formulas.

### Saved problems

- Proved: every saved problem that can be read and is taught is on the sheet, in its order. Each of
  the others is counted as held back, or is listed as unreadable.
- Checked on every card: a problem is saved as text, and only gets an **Add** button if that text
  reads back as the same problem.
- Only tested: that every problem passes that check, adding, removing and moving problems, and the
  notices about damaged storage.

## The code

Run `stet test` for the tests, of which the page tests need Chromium, and `stet prove` for the
proofs.

| In site/src | What it holds |
|-|-|
| formulas/ | The formula tree, reading it from text, refusing likely slips, and its canonical and printed orders |
| algebra/ | Tidying, canceling and common factors. The top of cancel.stet says which pass runs when |
| calculus/ | The rules of differentiation, worked answers, and telling by arithmetic whether a graph is flat or two answers differ |
| bank/ | The recipes, and the bank that's generated from them |
| fresh/ | Changing the missed problem, vetting each proposal, and choosing the twelve |
| search/ | Matching, highlighting, ranking, loosening and the shortlist |
| typesetting/ | Brackets and signs, plain text and LaTeX |
| worksheet/, syllabus.stet | The worksheet, and what the browser remembers |
| views/, app.stet | The page |
| checkers/ | The independent checks of values, canceling and needed rules that the tests use |

The checkers, fresh/allowed.tests, calculus/textbook.stet and the spec functions look like copies of
the code that they check. Keep them apart from it, so that one slip can't change both.

The page uses Stet's look, icons, tabs, toasts, range slider and sortable list. It leaves out
extra/data_table, since the shortlist is three ranked cards with no columns to sort, and the
combobox, since a formula is free text and isn't picked from a list.
