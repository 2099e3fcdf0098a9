// The shortlist for what was typed, a page at a time.
import ../bank/bank { generate, worked_by }
import ../calculus/rules { titles }
import ../formulas/parse { Lettered }
import ../search/highlighting { highlighted }
import ../search/search { Search, search }
import ../search/shortlist { Filters, Shortlist, shortlist }
import ../syllabus
import ./looser_shapes { LooserShapes }
import ./math { Math }
import ./pager { Pager, page_size }
import ./problem_card { ProblemCard }

// A search goes by `bank`, which no tick changes. What's offered comes from `problems`.
var bank = generate()
live problems = worked_by(@bank, syllabus.method)

pub view Results(typed: Lettered, filters: Filters) {
  live found = search(@bank, typed.formula)

  <section class="results" aria-label="Shortlist">
    // A new search or filter goes back to the first page.
    <Pages
      key={(copy typed.formula, copy filters)}
      found={@found}
      filters={filters}
      letter={typed.letter}
    />
  </section>
}

view Pages(found: Search, filters: Filters, letter: Char) {
  var page: Size = 0
  live list = shortlist(@problems, found.matches, filters, page: @page, page_size: page_size)
  live skipped = @page * page_size

  <header>
    <h2 aria-live="polite">
      if @list.total == 0 {
        "No problems to offer"
      } else {
        "{@list.total.with_noun("problem", "problems")} with this shape"
      }
    </h2>
    <Pager page={edit @page} total={@list.total}/>
  </header>
  if found.is_loosened {
    <p class="loosened">
      "Too few problems contain exactly that, so these match "
      <Math formula={found.pattern} letter={letter}/>
    </p>
  }
  if found.matches.is_empty() {
    <p class="empty">
      "None of the bank’s {@problems.size.with_commas()} problems has this shape. Try leaving more of it blank."
    </p>
  }
  for i, problem in @list.problems key problem.formula {
    <ProblemCard
      problem={problem}
      shown={highlighted(found.pattern, problem.formula)}
      letter={letter}
      label="{@skipped + i + 1}."
    />
  }
  <HeldBack list={@list}/>
  <LooserShapes
    bank={@problems}
    pattern={found.pattern}
    letter={letter}
    filters={filters}
    total={@list.total}
  />
}

view HeldBack(list: Shortlist) {
  if list.held_for_rules > 0 {
    <p class="held">
      "{list.held_for_rules.with_noun("match is", "matches are")} held back for what’s not yet taught: {titles(list.missing_rules)}."
    </p>
  }
  if list.held_for_depth > 0 {
    <p class="held">
      "{list.held_for_depth.with_noun("match is", "matches are")} outside your depth of nesting."
    </p>
  }
}
