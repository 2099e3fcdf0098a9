import ../bank/bank { generate }
import ../formulas/helpers { formula_of }
import ../typesetting/plain_text { text_of }
import ./search { search }

fn shortlist_of(filters: Filters, page: Size = 0) -> Shortlist {
  texts = ["x^2", "sin(x^2)", "x sin(x)", "ln(x)", "e^sin(2x)", "sin(x)"]
  shortlist(texts.map(text => Problem(formula_of(text))), [5, 1, 2, 4, 0], filters, page: page)
}

fn Shortlist.texts(self) -> List<Text> { @problems.map(problem => text_of(problem.formula)) }

test "the matches come a page at a time, in order" {
  expect shortlist_of(Filters {}).texts() == ["sin(x)", "sin(x^2)", "x sin(x)"]
  expect shortlist_of(Filters {}, page: 1).texts() == ["e^(sin(2x))", "x^2"]
  expect shortlist_of(Filters {}, page: 2).texts() == []
}

test "each match that's held back is counted once" {
  found = shortlist_of(Filters { untaught: [:chain, :exponential, :logarithm], most_depth: 2 })
  expect found.texts() == ["sin(x)", "x sin(x)", "x^2"]
  expect (found.total, found.held_for_depth, found.held_for_rules) == (3, 1, 1)
  expect found.missing_rules == [Rule.chain]
}

test "both ends of the depth range are included" {
  expect shortlist_of(Filters { least_depth: 2, most_depth: 3 }).texts()
    == ["sin(x^2)", "e^(sin(2x))"]
}

test "with nothing taught, nothing is offered" {
  expect shortlist_of(Filters { untaught: Rule.all }).total == 0
}

test "with the filters that the page starts with, the pages of a lone blank hold the whole bank" {
  problems = generate()
  matches = search(problems, formula_of("_")).matches
  var offered = List<Text>()
  for page in 0..=problems.size / 100 {
    offered.append(shortlist(problems, matches, Filters {}, page: page, page_size: 100).texts())
  }

  expect offered.sorted() == problems.map(problem => text_of(problem.formula)).sorted()
}
