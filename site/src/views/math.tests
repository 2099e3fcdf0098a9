import json
import test_tabs { BrowserTab, css, open_tab }
import ../calculus/problem { Problem }
import ../formulas/helpers { Scribe, typed_problems }
import ../screen { lay_out_on_paper, missed_lines, open_missed_answer, search_for }
import ../worksheet/sheet { Pick }

with test_tabs

// Each is as large as a problem that's worked out can be, and is mostly one kind of piece.
const widest: List<Text> = [
  "x+".repeat(38) + "x",
  "999999999x^999999999+".repeat(5) + "x",
  "arccos(".repeat(16) + "x",
  "√".repeat(39) + "x",
  "x^".repeat(19) + "x",
  "1/(x+".repeat(9) + "x",
  "(1/x+1)(2/x+1)(3/x+1)(4/x+1)(5/x+1)(6/x+1)sinx",
]

// Paper doesn't scroll, so whatever is wider than its box is lost.
fn expect_nothing_cut_off(tab: BrowserTab) {
  lay_out_on_paper(tab)
  expect not tab.overflows_horizontally(css("html, main :has(> math)"))
}

test "every question and answer on a worksheet fits the paper, in any letter" {
  set_time_limit(5m)
  var scribe = Scribe(1)
  texts = widest + List.filled_by(60, _ => scribe.write(3, ["x", "x", "2", "pi", "(x + 1)"]))
  letter = each('x', 'W', 'ω')
  picks = typed_problems(texts).filter_map(formula => Pick.of(Problem(formula), letter))
  expect picks.size > 50

  tab = open_tab("/")
  tab.store(:local, "worksheet", json.encode(picks))
  tab.click("Worksheet ({picks.size})")
  tab.click("Include the answers")
  expect tab.count(css(".paper math")) == 2 * picks.size
  expect_nothing_cut_off(tab)
}

test "a shortlist and each line of a worked answer fit the paper" {
  set_time_limit(5m)
  tab = search_for(each(widest[0], widest[6], "(m^2 + 1)^3 sin(5m)/sqrt(m^4 + 2m^2 + 9)"))
  open_missed_answer(tab)
  expect missed_lines(tab).size > 2
  expect_nothing_cut_off(tab)
}
