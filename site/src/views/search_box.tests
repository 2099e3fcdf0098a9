import test_tabs { BrowserTab, css }
import ../screen { field, missed_answer, search_for, shortlisted, symbols }

with test_tabs

// The heading that counts the matches, and then the shortlist.
fn offer(tab: BrowserTab) -> List<Text> { tab.texts(css(".results h2")) + shortlisted(tab) }

fn is_refused(tab: BrowserTab, sentence: Str) -> Bool {
  tab.is_visible(sentence) and tab.count(css(".results, .missed")) == 0
}

test "a logarithm with a base is shown, searched for and worked out as a quotient" {
  set_time_limit(120s)
  tab = search_for("ln(x)/ln(10)")
  expected = offer(tab)
  for typed in ["log10(x)", "log_10(x)", `log_{10}(x)`, "log_10 x"] {
    tab.type(field, typed)
    expect symbols(tab, "#reading mfrac > *") == ["ln(x)", "ln(10)"]
    expect offer(tab) == expected
    expect tab.texts(css(".missed .rule")) == ["Constant multiple", "Natural log"]
  }

  expect missed_answer(tab, parts: "mfrac > *") == ["1", "xln(10)"]
}

test "a logarithm of a sum needs the chain rule, whatever its base" {
  set_time_limit(120s)
  tab = search_for("log_2(t^2 + 1)")
  expect missed_answer(tab, parts: "mfrac > *") == ["2t", "(t2+1)ln(2)"]

  tab.click("Chain rule")
  expect tab.count(css(".missed .problem")) == 0
  expect tab.is_visible("No wonder. It needs what’s not yet taught: Chain rule.")
}

test "a bad base is refused, but an underscore with no base is a blank" {
  set_time_limit(120s)
  tab = search_for("log_2(x)")
  for typed in ["log_1(x)", "log0(x)", "log_2.5(x)", "log_x(x)"] {
    tab.type(field, typed)
    expect is_refused(tab, "The base of a logarithm must be a whole number from 2 up.")
  }

  for typed in ["log(_)", "log _", "log_"] {
    tab.type(field, typed)
    expect symbols(tab, "#reading") == ["ln()"] and tab.count(css("#reading .blank")) == 1
    expect tab.is_visible("281 problems with this shape")
  }
}

test "an equation is refused, and nothing is left below it" {
  set_time_limit(120s)
  sentence = "I can’t differentiate an equation. Type one formula, such as y = sin(x^2)."
  tab = search_for("x^2")
  for typed in ["x^2 + y^2 = 25", "xy = 1", "sin(x^2) = y", "d/dx x^2 = 2x", "y = x^2 = 4"] {
    tab.type(field, typed)
    expect is_refused(tab, sentence)
  }
}

test "a name before the formula changes nothing" {
  set_time_limit(120s)
  tab = search_for("y =")
  expect symbols(tab, "#reading") == [""] and tab.count(css("#reading .blank")) == 1
  for typed in [
    "y = sin(x^2)",
    "f(t) = sin(t^2)",
    "r(theta) = sin(theta^2)",
    "f'(x) = sin(x^2)",
    "dy/dx = sin(x^2)",
  ] {
    tab.type(field, typed)
    expect tab.is_visible("33 problems with this shape")
  }
}

test "d/dθ finds what d/dx does, in θ" {
  set_time_limit(120s)
  (typed, letter) = each(("d/dθ sin(θ)", "θ"), ("d/dtheta sin(theta)", "θ"), ("d/dt sin(t)", "t"))
  expect offer(search_for(typed)) == [
    "208 problems with this shape",
    "2 sin({letter})",
    "sin({letter})/5",
    "{letter} + sin({letter})",
  ]
}

test "a wave that's written as sin B(x - C) is the sine of all of that" {
  set_time_limit(120s)
  tab = search_for("3 sin(2(x - pi/4))")
  expected = offer(tab)
  tab.type(field, "3 sin 2(x - pi/4)")
  expect missed_answer(tab) == ["=6cos(2(x−π4))"]
  expect offer(tab) == expected and tab.texts(css(".missed .rule")).has("Chain rule")
}

test "a capital isn't the same variable as its small letter" {
  set_time_limit(120s)
  tab = search_for("sin(2 pi t/T)")
  advice = "Check the names of your functions, or write ?a for a blank."
  expect is_refused(tab, "I found two variables, t and T. {advice}")

  tab.type(field, "V = sin(R)")
  expect shortlisted(tab) == ["2 sin(R)", "sin(R)/5", "R + sin(R)"]
}

test "a derivative in one letter of a formula in another is refused" {
  set_time_limit(120s)
  tab = search_for("d/dy y^2")
  expect missed_answer(tab) == ["=2y"]
  for (typed, named, other) in [
    ("d/dx y^2", 'x', 'y'),
    ("dy/dx = y^2", 'x', 'y'),
    ("f(x) = t^2", 'x', 't'),
    ("d/dt sin(x)", 't', 'x'),
    ("d/dX x^2", 'X', 'x'),
    ("f(x) = d/dt t^2", 'x', 't'),
  ] {
    tab.type(field, typed)
    expect is_refused(tab, "You named {named} as the variable, but I also found {other}.")
  }

  tab.type(field, "f(e) = e^2")
  expect is_refused(tab, "“e” can’t be the variable. Name another letter.")
}

test "a name that agrees with the formula, or names no variable, is dropped" {
  set_time_limit(120s)
  tab = search_for("t^3")
  expected = offer(tab)
  expect expected[0] == "357 problems with this shape" and expected[1..].all(it => it.has('t'))
  for typed in ["f(t) = t^3", "dV/dt = t^3", "y = t^3", "g'(t) = d/dt t^3"] {
    tab.type(field, typed)
    expect offer(tab) == expected and missed_answer(tab) == ["=3t2"]
  }

  tab.type(field, "r(theta) = sin(θ^2)")
  expect tab.is_visible("33 problems with this shape")
}

test "a formula with no letter of its own is shown in the one that's named" {
  set_time_limit(120s)
  tab = search_for("d/dt 5")
  expect missed_answer(tab) == ["=0"] and shortlisted(tab) == ["5/t", "t^5", "5 cos(t)"]
  for (typed, letter) in [("d/dθ sin(_)", 'θ'), ("f(t) = sin(_)", 't'), ("y = sin(_)", 'x')] {
    tab.type(field, typed)
    expect offer(tab) == [
      "501 problems with this shape",
      "sin({letter})",
      "sin(sin({letter}))",
      "sin(ln({letter}))",
    ]
  }
}

test "an exponent that runs into the variable is refused, until it has brackets" {
  set_time_limit(120s)
  tab = search_for("e^(2x)")
  expect tab.is_visible("25 problems with this shape") and missed_answer(tab) == ["=2e2x"]
  for typed in ["e^2x", "e^-2t", "3^2x sin x", "e^0.5theta", "e^#x", "e^πt", "e^2pix"] {
    tab.type(field, typed)
    expect is_refused(tab, "Put brackets around the whole exponent, as in e^(2x) or e^(2)x.")
  }

  tab.type(field, "e^(πt)")
  expect missed_answer(tab) == ["=πeπt"]
}

test "lost superscripts, spaced digits and cube roots are refused, with how to write them" {
  set_time_limit(120s)
  trailing = "That number needs a sign before it. Write x^2 for a power, or x*2 for a product."
  spaced =
    "I found two numbers in a row. Write 10000 with no space, 2 1/2 as 5/2, or 2*3 for a product."
  index = "Write a root as a power, such as x^(1/3) for a cube root. For √3, write sqrt(3)."
  inverse = "That looks like an inverse. Write arcsin(x), arccos(x) or arctan(x), or else put the argument in brackets."
  tab = search_for("x")
  for (typed, sentence) in [
    ("tan−1 x", inverse),
    ("3x2 + 1", trailing),
    ("sin(x2)", trailing),
    ("(x + 1)2", trailing),
    ("e2x", trailing),
    ("10 000x", spaced),
    ("2 1/2 x", spaced),
    ("sqrt[3](x)", index),
    ("√[3]x", index),
  ] {
    tab.type(field, typed)
    expect is_refused(tab, sentence)
  }
}

test "a number with an exponent, after one or at the start of an argument is still worked out" {
  set_time_limit(120s)
  tab = search_for("x")
  for (typed, expected) in [
    ("3 2^x", "=3⋅2xln(2)"),
    ("x^2 3", "=6x"),
    ("sin^2 3x", "=6sin(3x)cos(3x)"),
    ("log_2 3x", "=1xln(2)"),
    (`log_{2}3x`, "=1xln(2)"),
  ] {
    tab.type(field, typed)
    expect missed_answer(tab) == [expected]
  }
}

test "?ax is one blank, named ax, and lists the whole bank" {
  set_time_limit(120s)
  tab = search_for("?ax")
  expect symbols(tab, "#reading") == ["ax"] and symbols(tab, "#reading .blank") == ["ax"]
  expect tab.is_visible("2,472 problems with this shape")
}
