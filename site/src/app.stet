import widgets/range_slider { Range }
import widgets/tabs
import widgets/toasts
import ./search/shortlist { Filters, deepest }
import ./syllabus
import ./views/filter_panel { FilterPanel }
import ./views/fresh_list { FreshList }
import ./views/missed_problem { MissedProblem }
import ./views/results { Results }
import ./views/search_box { SearchBox, reading_of }
import ./views/worksheet { Worksheet }
import ./worksheet/picks

type Section = finder | worksheet

// The search is kept in the address, so that it can be bookmarked and shared.
view Page(edit q: Text = "sin(x^2)") at "/" {
  var section = Section.finder
  var depths = Range { low: 1, high: deepest }

  <title>"Problems With This Shape"</title>
  <div class="page">
    <Masthead section={edit @section}/>
    <FilterPanel depths={edit @depths}/>
    <main>
      <tabs.Panel id="sections">
        // The finder is hidden and not removed, so that it keeps its place in the shortlist.
        <div hidden={@section != :finder}><Finder text={edit @q} depths={@depths}/></div>
        if @section == :worksheet { <div class="column"><Worksheet/></div> }
      </tabs.Panel>
    </main>
    <toasts.ToastList/>
  </div>
}

view Masthead(edit section: Section) {
  <header class="masthead">
    <hgroup>
      <h1>"Problems With " <mark>"This Shape"</mark></h1>
      <p>"Type the formula that a student couldn’t differentiate, and get more like it."</p>
    </hgroup>
    <tabs.Tabs
      id="sections"
      aria-label="Sections"
      items={Section.all}
      selected={@section}
      on.select={@section = value}
    >
      view label(choice) {
        match choice {
          :finder => "Find problems"
          :worksheet => "Worksheet ({picks.current_sheet.exercises.size})"
        }
      }
    </tabs.Tabs>
  </header>
}

view Finder(edit text: Text, depths: Range) {
  live reading = reading_of(@text)
  live filters = Filters {
    untaught: syllabus.untaught,
    least_depth: depths.low,
    most_depth: depths.high,
  }

  <div class="column">
    <SearchBox text={edit @text} reading={@reading}/>
    if @reading is :understood(typed) {
      if typed.formula.has_variable() and not typed.formula.has_blank() {
        <FreshList typed={typed} filters={@filters}/>
      }
      <Results typed={typed} filters={@filters}/>
      if not typed.formula.has_blank() { <MissedProblem typed={typed}/> }
    }
  </div>
}
