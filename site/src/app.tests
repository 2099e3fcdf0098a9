import test_tabs { css, open_tab }
import ./screen { all_listed, field, open_missed_answer, search_for, shortlisted, symbols }

with test_tabs

test "the page opens on three problems like the sine of a square" {
  tab = open_tab("/")
  expect shortlisted(tab) == ["6 sin(x^2)", "x sin(x^2)", "sin(x^2)/x"]
  expect symbols(tab, ".results .question") == ["6sin(x2)", "xsin(x2)", "sin(x2)x"]
  expect symbols(tab, ".matched") == ["sin(x2)", "sin(x2)", "sin(x2)"]
}

test "fractions, powers and roots are typeset with each part in its place" {
  tab = search_for("(1 - t^3)/sqrt(5t)")
  expect symbols(tab, "#reading mfrac > *") == ["1−t3", "5t"]
  expect symbols(tab, "#reading msup > *") == ["t", "3"]
  expect symbols(tab, "#reading msqrt") == ["5t"]
}

test "every kind of sign and bracket is drawn" {
  tab = search_for("-(x + pi)^-2 - 3 * 2^x")
  expect symbols(tab, "#reading") == ["−(x+π)−2−3⋅2x"]
  expect symbols(tab, "#reading msup > *") == ["(x+π)", "−2", "2", "x"]
}

test "an unnamed blank is an empty box, and a named one holds its name" {
  set_time_limit(120s)
  tab = search_for("?a + #x^_")
  expect symbols(tab, "#reading .blank") == ["a", "#", ""]
  box = tab.bounding_box(css("#reading msup .blank"))
  expect box.width > 10.0 and box.height > 10.0
}

test "another order and another letter find the same problems, in that letter" {
  tab = search_for("x sin(x^2 + _)")
  (heading, problems) = (tab.texts(css(".results h2")), shortlisted(tab))
  expect problems[0] == "x sin(x^2 + 1)"

  tab.type(field, "sin(_ + t^2) * t")
  expect tab.texts(css(".results h2")) == heading
  expect shortlisted(tab) == problems.map(problem => problem.replace("x", "t"))
  expect symbols(tab, ".results .question")[0] == "tsin(t2+1)"
}

test "a named blank is filled the same way twice" {
  tab = search_for("?a/(1 + ?a)")
  expect symbols(tab, ".filled") == ["x", "x", "sin(x)", "sin(x)", "ln(x)", "ln(x)"]
}

test "More and Back go through every match once, and a new search starts over" {
  set_time_limit(120s)
  tab = search_for("cos(_) csc(_)")
  expect tab.is_visible("1 problem with this shape") and not tab.is_visible("More")

  // The recipe F(x)R(x) gives six of these, and M R(x) five. B R(x) gives one more.
  tab.type(field, "_ arcsin(x)")
  expect tab.is_visible("12 problems with this shape") and tab.is_disabled("Back")
  seen = all_listed(tab, ".results")
  expect seen.size == 12 and tab.is_disabled("More")
  tab.click("Back")
  expect tab.texts(css(".range")) == ["7–9"] and shortlisted(tab) == seen[6..9]
  expect tab.texts(css(".results .label")) == ["7.", "8.", "9."]

  tab.type(field, "_ sec(x)")
  expect tab.texts(css(".range")) == ["1–3"]
}

test "problems that collapse aren't offered" {
  set_time_limit(120s)
  tab = search_for("trig(x) trig(x)")
  expect tab.is_visible("10 problems with this shape")
  tab.type(field, "(x^# + #)/(x + #)")
  expect tab.is_visible("10 problems with this shape")
}

test "an example that isn't in the bank is loosened, and the page says so" {
  tab = open_tab("/")
  expect tab.count(css(".loosened")) == 0
  tab.type(field, "cos(11x + 13)")
  expect symbols(tab, ".loosened math") == ["cos(#x+#)"] and shortlisted(tab).size == 3
  expect tab.count(css(".matched")) == 3 and tab.count(css(".filled")) == 6
}

test "a mistake is explained, and no old shortlist is left under it" {
  tab = search_for("x)")
  expect tab.is_visible("There’s a “)” with no “(” before it.") and shortlisted(tab) == []
}

test "a shape that nothing has says so, and an empty field browses the bank" {
  tab = search_for("arccos(arccos(_))")
  expect tab.has_text(css(".empty"), "Try leaving more of it blank.")
  tab.type(field, " ")
  expect shortlisted(tab).size == 3
}

test "a search survives a reload, and the browser's Back undoes an example" {
  set_time_limit(120s)
  tab = search_for("?a + ln(#x)")
  tab.reload()
  tab.click("x^# e^_")
  expect tab.value(field) == "x^# e^_" and shortlisted(tab)[0] == "x^2 e^x"
  tab.back()
  expect tab.value(field) == "?a + ln(#x)"
}

test "every example fills a shortlist" {
  set_time_limit(120s)
  tab = open_tab("/")
  for example in tab.texts(css(".examples a")) {
    tab.click(example)
    expect shortlisted(tab).size == 3
  }
}

test "a looser shape offers as many problems as it said, under the same filters" {
  set_time_limit(120s)
  tab = search_for("sin(t^2)")
  expect symbols(tab, ".looser math") == ["sin(t#)", "trig(t#)", "sin()", "trig()"]
  expect tab.texts(css(".looser small"))[2] == "501 problems"

  tab.click("Product rule")
  promised = tab.texts(css(".looser small"))[1]
  tab.click("Loosen to trig(t^#)")
  expect tab.value(field) == "trig(t^#)" and tab.is_visible("{promised} with this shape")
}

test "a looser shape with no variable of its own keeps the letter, after a reload too" {
  set_time_limit(120s)
  tab = search_for("sin(θ^2)")
  tab.click("Loosen to sin(_)")
  expect tab.is_visible("501 problems with this shape") and shortlisted(tab)[0] == "sin(θ)"
  tab.reload()
  tab.click("Loosen to trig(_)")
  expect tab.value(field) == "d/dθ trig(_)" and shortlisted(tab)[0].contains("θ")
}

test "the page fits a phone, where the filters fold away" {
  set_time_limit(120s)
  tab = search_for("(x^2 + 1)^3 sin(5x)/sqrt(x^4 + 2x^2 + 9)")
  tab.resize(360, 740)
  open_missed_answer(tab)
  expect not tab.overflows_horizontally(css("html")) and not tab.is_visible("Inverse trig")

  tab.click("14 of 14 rules taught, depth 1 to 4 or more")
  tab.click("Inverse trig")
  expect tab.is_visible("13 of 14 rules taught, depth 1 to 4 or more")
}

test "nothing that's clicked or typed at random breaks the page" {
  set_time_limit(120s)
  open_tab("/").run_random_steps(80)
}

test "a card shows a negative power of the variable where a square would go" {
  expect symbols(search_for("x^-1 + x + x^3"), ".missed .question") == ["x3+x−1+x"]
}

test "the README's example goes from a missed problem to a printed worksheet, as it's shown" {
  set_time_limit(120s)
  tab = search_for("sin(t^2)")
  tab.click("Product rule")
  tab.click("Quotient rule")
  expect tab.texts(css(".fresh h3")) == ["cos(t^4)", "sin(t^3)", "cos(t^2)"]
  expect tab.is_visible("22 problems with this shape") and shortlisted(tab)[0] == "6 sin(t^2)"
  expect tab.texts(css(".held"))
    == ["11 matches are held back for what’s not yet taught: Product rule · Quotient rule."]
  tab.click("Answer to sin(t^3)")
  expect symbols(tab, ".line").last() == "=3t2cos(t3)"

  for problem in ["cos(t^4)", "sin(t^3)", "6 sin(t^2)"] { tab.click("Add {problem}") }
  tab.click("Worksheet (3)")
  tab.click("Include the answers")
  expect not tab.is_disabled("Print")
  tab.set_printing(true)
  expect symbols(tab, ".questions .formula") == ["cos(t4)", "sin(t3)", "6sin(t2)"]
  expect symbols(tab, ".answers .formula") == ["−4t3sin(t4)", "3t2cos(t3)", "12tcos(t2)"]
}
