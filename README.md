# Problems With This Shape

A calculus exercise finder for tutors. Type the formula that a student couldn't differentiate, and
the page makes fresh problems like it. It also shortlists three of the same shape from a generated
bank of about 2,500, with the matching parts highlighted. Each answer stays hidden until you ask to
see it worked line by line.

Untick the rules that you haven't taught, and choose a depth of nesting. Press **Add** to put a
problem on a worksheet, which you can reorder, print with or without answers, or copy as LaTeX. The
browser remembers the rules and the worksheet, and the search is in the page's address. The top of
the depth slider means "4 or more", though a card gives its own depth.

| Type | For | So that | Finds |
|-|-|-|-|
| `_` | any expression | `sin(_^2)` | sin((x + 1)²) |
| `#` | any constant | `e^(#x)` | e⁻²ˣ |
| `?a` | the same expression each time | `?a/(1 + ?a)` | ln(x)/(ln(x) + 1) |
| `trig` | sin, cos, tan, sec, csc or cot | `x trig(x)` | x sec(x) |

The other functions are arcsin, arccos, arctan, ln, log, exp and sqrt.

It's written in Stet, whose pages are experimental. It has no server, draws its formulas as MathML
in the device's own math font, and has only been tried in Chromium.

    stet run --watch    # serves the page, and needs Node 22.15 or later
    stet test           # the page tests need Chromium
    stet prove
    stet release        # writes site/dist, to be served at the top of a site

## Copying a problem from a textbook

- **A logarithm's base** goes straight after `log`. Write it after an underscore, with or without
  brackets or braces, as in `log_2 x` and `log_{10}(x)`, or with an opening bracket straight after
  it, as in `log2(x)`. The logarithm of u to base b is read, shown, searched for and worked out as
  `(ln(u)/ln(b))`. A base must be a whole number from 2 up, and any other is refused, as in
  `log_e(x)`, `log_#(x)` and `log_-2(x)`. With no base `log` is `ln`, so `log2x` and `log2 x` are
  ln(2x). An underscore with no base straight after it is a blank.
- **Only a name may come before an equals sign.** That's one letter (`theta` counts as one), perhaps
  with primes, and perhaps then one letter in brackets, as in `y`, `V`, `y'` and `f(x)`. It can also
  be `dy/dx`, in other letters too. Any other text with an equals sign, or with two, is refused as
  an equation.
- **`d/dx` may lead the formula, in any letter that can be the variable,** as in `d/dθ` and
  `d/dtheta`. That, and a name with its equals sign, are all that the page drops from what you type.
- **The letter after `d/d`, and the one in the brackets of `f(x)`, name the variable.** The text is
  refused if two such letters differ, or if one isn't the formula's, as in `d/dx y^2`. So is a
  letter that can't be the variable, as in `f(e) = e^2` and `d/de e^2`. But with an exponent, `+`,
  `*` or `/` after it, `d/de` begins a formula in d, as in `d/de^d`. A formula with no letter of its
  own is shown in the named one. The `y` of `y =` names no variable.
- **A function with no brackets takes a coefficient and one more factor.** So `sin 2x cos x` is
  sin(2x) cos(x), and `sin 2(x + 1)` is the sine of 2(x + 1). It stops at a `*`, a `/` or another
  function's name, other than sqrt and exp, so `sin x/2` is half of sin(x). `√2(x + 1)` is √2 times
  x + 1.
- **An exponent can't run into the variable.** A number or `#` after `^`, with or without a sign, is
  refused if the variable comes straight after it, as in `e^2x` and `e^-2t`. Write `e^(2x)` for e²ˣ.
  `e^2 x` and `e²x` are e² times x, and an exponent on a function's name, as in `sin^2x`, needs no
  space.
- **A number that may not be a factor is refused.** That's one straight after the variable, e or a
  closing bracket, as in `3x2`, and one that follows another with only spaces between, as in
  `10 000x` and `2 1/2`. But a number can follow an exponent, as in `x^2 3`. Neither rule applies to
  one that has an exponent of its own, as in `x2^x`, or that begins a function's argument, as in
  `log_{2}3x`. `x 2` is 2x.
- **A root can't have an index.** A whole number in square brackets straight after `sqrt` or `√` is
  refused, so write `x^(1/3)` for `sqrt[3](x)`.

## A constant over a formula

A fraction with the variable only below its bar is worked as a negative power, wherever the working
comes to it:

- **always,** if what's below is x, √x or a constant power of x, with or without constant factors
- **whatever is below,** while Quotient rule is unticked.

It then doesn't count as needing the quotient rule, in either list, under "The one they missed" or
on the worksheet. It needs what the power does, so 5/(x + 1) needs the chain rule instead. Any other
fraction with the variable below its bar takes the quotient rule. That includes the ln(x)/x that log
differentiation makes of x^(1/x).

One line rewrites it. Constant factors go in front, so 3/(4x²) becomes (3/4)x⁻². If what's left is a
root or a constant power, its exponent changes sign, so 1/√(1 − x²) becomes (1 − x²)^(−1/2).
Anything else gets the exponent −1, so 1/eˣ becomes (eˣ)⁻¹.

The problem is still shown, searched for, printed and saved as a fraction, and keeps its depth. The
page follows the tick at once.

## Fresh problems

A formula with a variable and no blanks gets up to twelve "Fresh problems like it", above the bank's
list. Each is the missed problem with only these changes:

- **A number becomes another,** from 2 to 9 or up to twice its size. Signs stay, and a fraction
  stays a fraction, in lowest terms. e and π stay as they are.
- **A function becomes another under the same tick,** as sin becomes cos.
- **A term of a sum, or the whole formula, gains a coefficient** from 2 to 9. The variable, where it
  has no exponent, gains such a coefficient or exponent. The x² in sin(x²) isn't a term.

A piece that appears twice, other than a number or the bare variable, changes alike in both places.
Some of a sum's terms or a product's factors count as a piece, as 2x does in `e^(2x) + e^(-2x)`. A
term that also appears as something else, as eˣ does in `e^x/(1 + e^x)`, gains no coefficient. A
problem gains one thing at most, apart from a coefficient in front.

A fresh problem needs exactly the missed problem's rules under Functions and Combining, and has its
depth or one more. It has real values on some interval and isn't a constant in disguise, and it's
left out if the page can't tell. The changes create no like terms, repeated factors, or equal
factors above and below a bar. That includes a factor that two polynomials hide, as in
(x³ + 1)/(x + 1). Any that the missed problem had may stay, as in `x^2 sqrt(x)`. Its answer differs
from the missed problem's and from every other in the list.

First come those where only numbers and functions changed, and then those that gained something.
Last come those that are the missed problem, or an earlier one, with another coefficient in front.
If the missed problem has three numbers or more, each of the first three changes at least two, if it
can. The taught rules and the depths apply before the twelve are chosen. The page says when there
are fewer than three, and why when there are none.

## Its limits

- Some text has two readings, and the page picks one and shows it beside the field. `log10 x` is
  ln(10x), `sin x/2` is half of sin(x), and `√2 x` is √(2x).
- Other notation that it doesn't know may be read as a product. `sinh(_)` is sin(h) times a blank,
  since h can be the variable, and `sqrt [3](x)`, with a space, is x√3.
- A formula that has no value isn't always refused. `x + 1/(1 - 1)` is given the answer 1, and
  `(-2)^x` gets one with ln(−2) in it.
- `#x` doesn't find −x or x/2. So `e^(#x)` finds e⁻²ˣ but not e⁻ˣ, and `sin(#x)` doesn't find
  sin(x/2). Nor does `sin(x)/x` find 2 sin(x)/x, whose 2 is above the bar.
- If a problem has many variants, the page tries a fixed sample of them. Where very few are fit, as
  for x² + x³ + … + x¹⁴ with no constant multiples, it can wrongly say that there are no more.
- A formula that's nested a dozen deep or more can take a second or two to get its fresh problems.
- Terms aren't collected if it takes an identity to see that they're alike, as with ln(x²) and
  ln(x). An answer isn't tidied at all if that takes a number over a billion, or divides by zero.
  Powers of an exponential don't always cancel, so 1/eˣ gets −eˣ/e²ˣ by either method.
- A loosened search goes by overall likeness, so the one or two problems that contain just what was
  typed can be on a later page.

## The rules that it keeps

**A worked answer is always a derivative in the letter that you named, if you named one.**

- Proved: given the letters that were named and the formula's own, the reader chooses a letter
  that's the same as each of them. It refuses them just if two differ, or one can't be a variable.
- Only tested: finding those letters in the text, for every pair of letters, and showing the
  problems and answers in the one that's chosen.

**Reordering a sum or product, or renaming the variable, never changes what matches, however the
problem is introduced.**

- Proved: once a formula has been read, shuffling its sums and products at any depth gives the same
  search results in the same order. The bank's problems are kept in a form that no shuffle changes.
- By design: a formula doesn't hold its variable's letter, so the search can't see it.
- Only tested: reading the text, which drops a leading name or d/dx, sets the letter aside, and
  gathers signs and divisors.

**A named blank used twice stands for the same expression both times.**

- Proved: every problem that a search lists has a piece which is the pattern with its blanks filled
  in, with one expression for each name. That piece is the whole problem, a part of it at any depth,
  or some of the terms of one of its sums or the factors of one of its products.
- Proved: a problem gets a highlight just if it matches. Each highlight is the pattern filled in
  like that, with a blank's mark around whatever filled it. Without its marks, the highlighted
  formula is the problem, up to the order and grouping of its sums and products.
- Checked at run time: that a formula has no marks before it's highlighted.
- Only tested: that a problem with several matches has each outermost one highlighted.

**No problem is offered whose worked answer uses a rule marked as untaught.**

- Proved: on the shortlist and on the worksheet, no line of a problem's worked answer names an
  untaught rule. The rules listed for a problem are exactly those that its lines name.
- Proved, for typed problems too: each line names all the rules that the line above it calls for,
  and no others. So a constant over a formula names the quotient rule only where that's its method.
  calculus/textbook.stet says what calls for each rule, and is taken on trust.
- Proved: no step skips a sum, a power or a function that holds the variable. However deep it is in
  the question, some line names its rules. This leaves out plain powers of x, since the one in 3/x²
  is rewritten first, and products and quotients, which are regrouped between lines.
- Only tested: that a whole problem lists every rule that it needs and no others, including for
  those. It's compared with an independent reading of all 14 rules, by both methods, for the whole
  bank, for over 5,000 short typed problems and for random longer ones.
- Only tested: that the page holds back the answer under "The one they missed", that the tick
  chooses the right method, and what a fraction is rewritten as.

**A problem's answer has the same value whichever way it's worked.**

- Only tested: the two answers are compared with each other and with the graph's slope, at sample
  points, for random formulas and for 400 constants over roots and powers. In the bank they're the
  same formula.

**Ticking or unticking Quotient rule never changes what a pattern matches, or any problem's depth.**

- Proved: two problems with the same formula have the same depth and match the same patterns,
  however each is worked. Working the bank the other way leaves each formula and depth in its place.
- By design: the shortlist's search is run on a bank that no tick changes.
- Only tested: that the page lists the same matches in the same order.

**A fresh problem needs exactly the Functions and Combining rules of the one that was missed, is
never that problem, and uses no untaught rule.**

- Proved: the lines of its worked answer name the same rules under Functions and Combining as the
  missed problem's do, and name no untaught rule. It isn't the missed problem, even reordered.
- Proved: there are at most twelve. Each has the missed problem's depth or one more, is within the
  chosen depths, and can be added to the worksheet. No two have the same answer as text, and none
  has the missed problem's.
- These hold because each problem is checked before it's listed, and an empty list would pass.
- Only tested: that there are enough, their order, and the reasons that are given for too few. So is
  that only the allowed changes are made and create no clashes, and that each has real values and
  isn't constant. An independent reading of the changes and the order is run on a fifth of the bank
  and on random formulas.

**With the same filters, a problem always gets the same fresh ones in the same order.**

- Proved: once a formula has been read, shuffling its sums and products gives the same list.
- By design: the list depends on nothing but the formula and the filters. Its seed is fixed, and it
  can't see the variable's letter.
- Only tested: reading the text, and that the page shows the same list after a reload.

**A problem that matches, is taught and is within the chosen depths is offered.**

- Proved: a search lists each problem that has such a piece exactly once, except the one that was
  typed. If the search was loosened, that's true of the looser pattern. It's loosened only if the
  formula has no blanks and fewer than three others contain it, and then it lists three or more.
- Proved: the shortlist's pages hold just the matches that are taught and within the depths, in the
  search's order. The counts of those that are held back, and the rules that are blamed, are right.
- Only tested: the ranking, the measure of depth, and the choice of looser patterns, including that
  they still find whatever contained the typed formula. So is finding a named blank's expression
  when it's written in two different orders, since the proof compares them after they've been put in
  order.

**A problem that's added to the worksheet never goes missing without a word.**

- Proved: every saved problem that can be read and is taught is on the sheet, in its order. Each of
  the others is counted as held back, or is listed as unreadable.
- Checked at run time: a problem is saved as text, and only gets an **Add** button if that text
  reads back as the same problem.
- Only tested: that every problem passes that check, and so that the reader refuses no text that the
  page has saved. So are the browser's storage, and adding, removing and moving problems.

**If the saved rules or the saved worksheet can't be read, the page says which, on both tabs.**

- It starts from every rule ticked, or from an empty sheet. A page that's already open keeps what it
  had. The notice stays until you dismiss it or reload, whatever is saved meanwhile, and isn't
  printed.
- If just one problem's text can't be read, that's kept, and is listed on the worksheet's tab.
- Only tested: all of this. Storage that's been erased, or changed into something that the page
  could have saved, isn't noticed.

Everything else is only tested, including all that the page draws, and what its views pass to the
proved functions. So are the helpers that the claims share with the code, such as those that list a
formula's parts and put them in order. Nothing proves that an answer is right: each one in the bank,
and each line on the way to it, is compared with the slope of its graph, measured numerically. The
proofs cover calls that return, and don't show that the code never panics.

## What the brief left open

- A pattern can match any part of a problem, including some of a sum's terms or a product's factors,
  and one blank can take several. Matching goes by structure and not by value, so `x*x` isn't `x^2`.
- A product has one sign and one fraction bar, so `1/x * sin x` is `sin(x)/x`. `x^(1/2)` is
  `sqrt(x)`, and `1/2x` is `x/2`. The page shows how it has read what you typed.
- Whatever is missing from a half-typed formula is a blank. A formula can have 120 characters, and
  a number nine digits. A bare zero under a fraction bar is refused, as in `x/0` and `1/(0/x)`.
- The variable can be any one Latin or lowercase Greek letter except e, E and π, and the problems
  are shown in it. Capitals count, so `t/T` is refused for having two variables, and `?A` isn't
  `?a`. But a name such as `SIN` can be in capitals, and `E` is e.
- The problem that you typed is left off the shortlist, and is worked out below it if it's taught
  and isn't huge.
- If a formula has no blanks and fewer than three others contain it, it's loosened until there are
  three, if that can be done, and the page says so. A pattern with blanks is never loosened for you.
- Apart from a constant over a formula, a problem has one worked answer, and is held back even if
  another method would avoid the untaught rule. The derivative of x counts as the power rule,
  sin(3x) needs the chain rule, and x/2 doesn't need the quotient rule.
- A problem on the worksheet is hidden for as long as one of its rules is marked as untaught.
- A formula that's too wide for the paper is printed smaller, however small that makes it.
- Answers are tidied by algebra alone, with no trigonometric identities, and don't state a domain.
  An answer's last line has its like terms collected.
- A "loosen" link keeps your letter, and says how many problems it would offer. `_` is drawn as an
  empty box.

## The code

| In site/src | |
|-|-|
| formulas/ | The formula tree, reading it from text, refusing likely slips, and its canonical and printed orders |
| calculus/ | The rules of differentiation, worked answers and tidying |
| bank/ | The recipes, and the bank that's generated from them |
| fresh/ | Changing the missed problem, and choosing the results that are fit to set |
| search/ | Matching, highlighting, ranking, loosening and the shortlist |
| typesetting/ | Brackets and signs, plain text and LaTeX |
| worksheet/, syllabus.stet | The worksheet, and what the browser remembers |
| views/, app.stet | The page |

The page uses Stet's look, icons, tabs, toasts, range slider and sortable list. It leaves out
extra/data_table, since the shortlist is three ranked cards with no columns to sort, and the
combobox, since a formula is free text and isn't picked from a list.
