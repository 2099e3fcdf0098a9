import test_tabs { BrowserTab, css, open_tab }
import ../calculus/problem { Problem }
import ../screen { all_listed, missed_lines, open_missed_answer, search_for, shortlisted, symbols }

test "every rule is listed once, beside a sample that needs it" {
  expect topics.flat_map(topic => topic.rules) == Rule.all
  expect topics[0].title == "First rules"
    and topics[0].rules == Rule.all.filter(it => it.is_first())
  expect Rule.all.all(rule => Problem(sample(rule)).rules.has(rule))
}

test "an untaught rule removes the problems that need it, until it's taught" with test_tabs {
  // Of these eleven products, only the one with a plain coefficient does without the product rule.
  tab = search_for("_ csc(x)")
  tab.click("Product rule")
  expect tab.is_visible("1 problem with this shape") and tab.is_visible("13 of 14")
  expect tab.texts(css(".results .needs li"))
    == ["Constant multiple", "Tan, sec, csc, cot", "Depth 1"]
  expect tab.texts(css(".held"))
    == ["10 matches are held back for what’s not yet taught: Product rule."]

  tab.click("Product rule")
  expect tab.is_visible("11 problems with this shape") and tab.count(css(".held")) == 0
}

test "a whole topic is marked at once, and an empty shortlist says why" with test_tabs {
  tab = open_tab("/")
  tab.click("None of Combining")
  expect shortlisted(tab) == [] and tab.is_visible("No problems to offer")
  expect tab.is_visible("10 of 14")
  expect tab.has_text(css(".results .held"), "taught: Product rule · Quotient rule · Chain rule.")
  tab.click("All of Combining")
  expect shortlisted(tab).size == 3
}

test "the rules outlast a reload, and reach another tab" with test_tabs {
  set_time_limit(120s)
  (tab, other) = (open_tab("/"), open_tab("/"))
  tab.click("Chain rule")
  tab.reload()
  expect not tab.is_checked("Chain rule") and shortlisted(tab) == []
  expect shortlisted(other) == []
}

test "the depth narrows the shortlist from both ends, back on its first page" with test_tabs {
  tab = open_tab("/")
  tab.click("More")
  tab.type("Least depth", "3")
  tab.type("Most depth", "3")
  expect shortlisted(tab) == ["sin(sin(x^2))", "ln(sin(x^2))", "sqrt(sin(x^2))"]
  expect tab.texts(css(".results .depth")) == ["Depth 3", "Depth 3", "Depth 3"]

  // Six functions go around sin(x²), as do a square, a cube and (1 + …)^N.
  expect tab.is_visible("9 problems with this shape")
  expect tab.texts(css(".results .held")) == ["24 matches are outside your depth of nesting."]
}

test "the top of the slider says that it's 4 or more" {
  (low, high, text) =
    each((1, 4, "1 to 4 or more"), (4, 4, "4 or more"), (1, 3, "1 to 3"), (3, 3, "3"))
  expect describe(Range { low, high }) == text
}

test "constants over formulas are all listed, with the quotient rule or without" with test_tabs {
  set_time_limit(120s)
  (pattern, count) = each(("#/sqrt(_)", 13), ("#/_^#", 19))
  tab = search_for(pattern)
  usual = all_listed(tab, ".results")
  tab.click("Quotient rule")
  expect tab.is_visible("{count} problems with this shape") and tab.count(css(".held")) == 0
  expect usual.size == count and all_listed(tab, ".results") == usual
}

fn open_every_answer(tab: BrowserTab) {
  for list in [".fresh", ".results"] {
    for place in 1..=3 {
      tab.click(css("{list} article:nth-of-type({place}) [aria-expanded]"))
    }
  }
}

test "both lists and the missed problem change method with the quotient rule's tick"
    with test_tabs {
  set_time_limit(120s)
  tab = search_for("1/(x^2 + 1)^3")
  tab.click("Quotient rule")
  tab.reload()
  expect shortlisted(tab) == ["7/(x^2 + 1)^5", "7/(x^3 + 2)^2", "3/(x^2 - 1)^3"]
  expect symbols(tab, ".missed .question mfrac > *") == ["1", "(x2+1)3"]
  expect tab.count(css(".question mfrac")) == 7 and tab.texts(css(".missed .depth")) == ["Depth 2"]
  open_missed_answer(tab)
  open_every_answer(tab)
  expect missed_lines(tab)[1] == "=ddx[(x2+1)−3]"
  expect missed_lines(tab).last() == "=−6x(x2+1)4"
  expect tab.texts(css(".working li:nth-child(2) small")) == [Text("Algebra")].repeat(7)
  expect not tab.has_text(css("main"), "Quotient rule")

  tab.click("Quotient rule")
  open_every_answer(tab)
  expect tab.texts(css(".working li:nth-child(2) small")) == [Text("Quotient rule")].repeat(7)
  expect tab.count(css(".needs li", text: "Quotient rule")) == 7
}
