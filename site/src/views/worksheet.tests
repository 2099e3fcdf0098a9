import test_tabs { BrowserTab, css, open_tab }
import ../screen { field, lay_out_on_paper, search_for, symbols }

with test_tabs

const find_tab = "Find problems"

fn questions(tab: BrowserTab) -> List<Text> { symbols(tab, ".questions .formula") }

fn sheet_of_two() -> BrowserTab {
  tab = open_tab("/")
  tab.click("Add 6 sin(x^2)")
  tab.type(field, "t^# e^_")
  tab.click("Add t^2 e^t")
  tab.click("Worksheet (2)")
  tab
}

test "added problems are kept in their own letters, with answers only on request" {
  set_time_limit(120s)
  tab = sheet_of_two()
  tab.reload()
  tab.click("Worksheet (2)")
  expect questions(tab) == ["6sin(x2)", "t2et"] and tab.count(css(".answers")) == 0
  tab.click("Include the answers")
  expect symbols(tab, ".answers .formula") == ["12xcos(x2)", "t(t+2)et"]
}

test "pressing Add again takes a problem off, whatever letter it's now shown in" {
  tab = open_tab("/")
  tab.click("Add 6 sin(x^2)")
  tab.type(field, "sin(u^2)")
  tab.click("Added 6 sin(u^2)")
  tab.click("Worksheet (0)")
  expect tab.is_disabled("Print") and tab.has_text(css(".empty"), "press Add")
}

test "a problem leaves the sheet and its answers while its rule is untaught" {
  tab = sheet_of_two()
  tab.click("Include the answers")
  tab.click("Chain rule")
  expect questions(tab) == ["t2et"] and symbols(tab, ".answers .formula") == ["t(t+2)et"]
  expect tab.is_visible("1 problem that you added is held back for what’s not yet taught.")
  tab.click("Chain rule")
  expect questions(tab) == ["6sin(x2)", "t2et"]
}

test "without the quotient rule, a constant over a formula stays on the sheet as a fraction" {
  set_time_limit(120s)
  tab = open_tab("/")
  for typed in ["5/(x + 1)", "x/(x + 1)"] {
    tab.type(field, typed)
    tab.click(css(".missed .add"))
  }

  saved = tab.stored(:local, "worksheet")
  tab.click("Quotient rule")
  for _ in 0..2 {
    tab.click("Worksheet (1)")
    tab.click("Include the answers")
    expect symbols(tab, ".formula mfrac > *") == ["5", "x+1", "5", "(x+1)2"]
    expect tab.is_visible("1 problem that you added is held back for what’s not yet taught.")
    tab.click("Copy as LaTeX")
    latex = tab.copied() else panic("nothing was copied")
    expect latex.lines().filter(line => line.contains(`\item`)) == [
      `  \item $\displaystyle \frac{5}{x + 1}$`,
      `  \item $\displaystyle -\frac{5}{\left(x + 1\right)^{2}}$`,
    ]
    tab.set_printing(true)
    expect symbols(tab, ".questions mfrac > *") == ["5", "x+1"]
    tab.set_printing(false)
    tab.reload()
  }

  tab.click("Quotient rule")
  tab.click("Worksheet (2)")
  expect symbols(tab, ".questions mfrac > *") == ["5", "x+1", "x", "x+1"]
  expect tab.stored(:local, "worksheet") == saved
}

test "a typed problem goes on the sheet, and is held back like any other" {
  set_time_limit(120s)
  tab = search_for(".123456789t")
  tab.click(css(".missed .add"))
  tab.click("Worksheet (1)")
  expect symbols(tab, ".questions mfrac > *") == ["123456789t", "1000000000"]
  tab.click("Constant multiple")
  expect questions(tab) == [] and tab.is_visible("Worksheet (0)")
}

test "two tabs share one sheet, and an Undo in one keeps what the other has added" {
  set_time_limit(120s)
  (tab, other) = (open_tab("/"), open_tab("/"))
  tab.click("Add 6 sin(x^2)")
  other.click("Add x sin(x^2)")
  tab.click("Worksheet (2)")
  tab.click("Clear")
  other.click("Add sin(x^2)/x")
  tab.click("Undo")
  other.click("Worksheet (3)")
  expect questions(tab) == ["sin(x2)x", "6sin(x2)", "xsin(x2)"]
  expect questions(other) == questions(tab)
}

test "a saved problem that can't be read is reported, and can be removed or cleared" {
  tab = open_tab("/")
  picks = ["-x/0", "x^3", "sin(_)"].map(text => `{"text":"` + text + `","letter":"x"}`)
  tab.store(:local, "worksheet", "[{picks.join(",")}]")
  tab.click("Worksheet (1)")
  expect questions(tab) == ["x3"] and tab.count(css(".unreadable")) == 2

  tab.click("Remove sin(_)")
  tab.click("Remove x^3")
  expect tab.texts(css(".unreadable span")) == ["I can’t read “-x/0”, so it’s left off the sheet."]
  tab.click("Clear")
  expect tab.count(css(".unreadable")) == 0 and tab.is_disabled("Clear")
}

test "a saved problem needn't be in the bank, and its key and its LaTeX are canceled" {
  set_time_limit(120s)
  tab = open_tab("/")
  picks = ["sin(x) csc(x)", "(x^2 - 1)/(x - 1)", "x/e^x", "(x/100)^5"].map(
    text => `{"text":"` + text + `","letter":"x"}`
  )
  tab.store(:local, "worksheet", "[{picks.join(",")}]")
  tab.reload()
  tab.click("Worksheet (4)")
  tab.click("Include the answers")
  expect questions(tab)[..2] == ["sin(x)csc(x)", "x2−1x−1"]
  expect symbols(tab, ".answers .formula")[1..] == ["1", "1−xex", "(x100)420"]

  tab.click("Copy as LaTeX")
  latex = tab.copied() else panic("nothing was copied")
  expect latex.lines().filter(line => line.contains(`\item`))[5..] == [
    `  \item $\displaystyle 1$`,
    `  \item $\displaystyle \frac{1 - x}{e^{x}}$`,
    `  \item $\displaystyle \frac{\left(\frac{x}{100}\right)^{4}}{20}$`,
  ]
}

test "problems are moved and removed, and their answers follow" {
  tab = sheet_of_two()
  tab.click("Include the answers")
  tab.focus(css(".questions li:first-child button:not(.ghost)"))
  for key in ["space", "down", "space"] { tab.press(key) }
  expect symbols(tab, ".formula") == ["t2et", "6sin(x2)", "t(t+2)et", "12xcos(x2)"]
  tab.click("Remove t^2 e^t")
  expect symbols(tab, ".formula") == ["6sin(x2)", "12xcos(x2)"]
}

test "undoing Clear keeps what was added since, and repeats nothing" {
  tab = sheet_of_two()
  tab.click("Clear")
  expect questions(tab) == []
  tab.click(find_tab)
  tab.click("Add t^3 e^t")
  tab.click("Add t^2 e^t")
  tab.click("Undo")
  tab.click("Worksheet (3)")
  expect questions(tab) == ["t3et", "t2et", "6sin(x2)"]
}

test "a look at the worksheet doesn't lose the place in the shortlist" {
  tab = open_tab("/")
  tab.click("More")
  tab.click("More fresh problems")
  tab.click("Worksheet (0)")
  expect not tab.is_visible(field)
  tab.click(find_tab)
  expect tab.is_visible(field) and tab.texts(css(".range")) == ["4–6", "4–6"]
}

test "only the sheet is printed" {
  set_time_limit(120s)
  tab = sheet_of_two()
  controls = ["Print", "Chain rule", "Remove t^2 e^t", find_tab]
  expect controls.all(control => tab.is_visible(control))
  tab.set_printing(true)
  expect questions(tab).size == 2 and not controls.any(control => tab.is_visible(control))
}

test "a long answer is printed whole" {
  set_time_limit(120s)
  tab = search_for("(x^2 + 1)^3 sin(5x)/sqrt(x^4 + 2x^2 + 9)")
  tab.click(css(".missed .add"))
  tab.click("Worksheet (1)")
  tab.click("Include the answers")
  lay_out_on_paper(tab)
  expect not tab.overflows_horizontally(css(".formula"))

  // It's shrunk no more than it has to be, give or take the font.
  expect tab.bounding_box(css(".answers math")).width > 400.0
}

test "the copied LaTeX has just what the sheet shows" {
  tab = sheet_of_two()
  tab.click("Chain rule")
  tab.click("Copy as LaTeX")
  asked: List<Str> = [
    "Differentiate each of these.",
    `\begin{enumerate}`,
    `  \item $\displaystyle t^{2} e^{t}$`,
    `\end{enumerate}`,
  ]
  expect tab.copied() == asked.join("\n") + "\n"

  tab.click("Include the answers")
  tab.click("Copy as LaTeX")
  answered: List<Str> = [
    "Answers",
    `\begin{enumerate}`,
    `  \item $\displaystyle t\left(t + 2\right) e^{t}$`,
    `\end{enumerate}`,
  ]
  expect tab.copied() == (asked + answered).join("\n") + "\n"
}
