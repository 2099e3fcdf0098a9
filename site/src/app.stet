import widgets/range_slider { Range }
import ./search/shortlist { Filters, deepest }
import ./syllabus
import ./views/filter_panel { FilterPanel }
import ./views/missed_problem { MissedProblem }
import ./views/results { Results }
import ./views/search_box { SearchBox, reading_of }

// The search is kept in the address, so that it can be bookmarked and shared.
view Page(edit q: Text = "sin(x^2)") at "/" {
  var depths = Range { low: 1, high: deepest }
  live filters = Filters {
    untaught: syllabus.untaught,
    least_depth: @depths.low,
    most_depth: @depths.high,
  }

  live reading = reading_of(@q)

  <title>"Problems With This Shape"</title>
  <div class="page">
    <header class="masthead">
      <hgroup>
        <h1>"Problems With " <mark>"This Shape"</mark></h1>
        <p>"Type the derivative that tripped a student up, and get more like it."</p>
      </hgroup>
    </header>
    <FilterPanel depths={edit @depths}/>
    <main class="column">
      <SearchBox text={edit @q} reading={@reading}/>
      if @reading is :understood(typed) {
        <Results typed={typed} filters={@filters}/>
        if not typed.formula.has_blank() { <MissedProblem typed={typed}/> }
      }
    </main>
  </div>
}
