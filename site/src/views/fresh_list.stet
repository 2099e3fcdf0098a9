// The problems that are made from the missed one, a page at a time.
import ../calculus/problem { Problem }
import ../calculus/rules { titles }
import ../formulas/parse { Lettered }
import ../fresh/fresh { Fresh, fresh_problems }
import ../search/shortlist { Filters }
import ./pager { Pager, page_size }
import ./problem_card { ProblemCard }

pub view FreshList(typed: Lettered, filters: Filters) {
  live fresh = fresh_problems(typed.formula, filters)

  <section class="fresh" aria-label="Fresh problems">
    // A new formula or filter goes back to the first page.
    <Pages
      key={(copy typed.formula, copy filters)}
      problems={@fresh.problems}
      letter={typed.letter}
    />
    if @fresh.problems.size < page_size { <p class="held" role="status">{shortfall(@fresh)}</p> }
  </section>
}

view Pages(problems: [Problem], letter: Char) {
  var page: Size = 0
  live skipped = @page * page_size

  <header>
    <h2>"Fresh problems like it"</h2>
    <Pager page={edit @page} total={problems.size} items="fresh problems"/>
  </header>
  for i, problem in problems[@skipped..].first_items(page_size) key problem.formula {
    <ProblemCard
      problem={problem}
      shown={problem.formula}
      letter={letter}
      label="{@skipped + i + 1}."
    />
  }
}

fn shortfall(fresh: Fresh) -> Text {
  if fresh.is_too_long {
    return "There are none, since the problem is too long to work out here."
  }

  var reasons = List<Text>()
  if not fresh.missing_rules.is_empty() {
    reasons.push("need what’s not yet taught: {titles(fresh.missing_rules)}")
  }

  if fresh.is_held_for_depth { reasons.insert(0, "be outside your depth of nesting") }
  why = reasons.join(", or ")
  match (fresh.problems.is_empty(), why.is_empty()) {
    (true, true) => "None could be made from this problem."
    (true, false) => "There are none. They would {why}."
    (false, true) => "There are no more."
    (false, false) => "There are no more. Others would {why}."
  }
}
