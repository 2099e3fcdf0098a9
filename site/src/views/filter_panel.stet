// The rules that have been taught, and how deeply nested a problem may be.
import icons { Icon }
import widgets/range_slider { Range, Slider }
import ../calculus/rules { Rule }
import ../formulas/formula { Formula }
import ../formulas/parse { parse }
import ../search/shortlist { deepest }
import ../syllabus
import ./math { Math }

data Topic { key title: Text, rules: List<Rule> }

const topics: List<Topic> = [
  Topic { title: "First rules", rules: [:constant, :multiple, :sum, :power] },
  Topic {
    title: "Functions",
    rules: [:sine, :tangent, :exponential, :other_base, :logarithm, :inverse_trig],
  },
  Topic { title: "Combining", rules: [:product, :quotient, :chain, :logarithmic] },
]

table sample_of(rule: Rule) -> Str {
  :constant     => "7"
  :multiple     => "3x"
  :sum          => "x + 1"
  :power        => "x^5"
  :sine         => "sin x"
  :tangent      => "tan x"
  :exponential  => "e^x"
  :other_base   => "2^x"
  :logarithm    => "ln x"
  :inverse_trig => "arctan x"
  :product      => "x e^x"
  :quotient     => "x/e^x"
  :chain        => "(x + 1)^3"
  :logarithmic  => "x^x"
}

pub view FilterPanel(edit depths: Range) {
  var is_open = false  // The panel only folds away on a narrow screen.
  live taught_count = Rule.all.count(rule => not syllabus.untaught.has(rule))

  <aside class.open={@is_open} aria-label="Filters">
    <button class="fold" aria-expanded={@is_open} on.click={@is_open = not @is_open}>
      <Icon name={icons.sliders_horizontal}/>
      "{@taught_count} of {Rule.all.size} rules taught, depth {describe(@depths)}"
    </button>
    <div class="folded">
      <h2>"Depth of nesting" <small>{describe(@depths)}</small></h2>
      <Slider
        aria-label="Depth of nesting"
        min={1}
        max={deepest}
        low_label="Least depth"
        high_label="Most depth"
        value={edit @depths}
      />
      <p class="hint">
        "It counts functions inside functions: sin(x) is 1, sin(3x) is 2 and sin²(3x) is 3."
      </p>
      <h2>"Rules already taught" <small>"{@taught_count} of {Rule.all.size}"</small></h2>
      for topic in topics { <RuleChoices topic={topic}/> }
    </div>
  </aside>
}

view RuleChoices(topic: Topic) {
  live is_all_taught = not topic.rules.any(rule => syllabus.untaught.has(rule))
  live action_name = if @is_all_taught { "None" } else { "All" }

  <div class="topic" role="group" aria-label={topic.title}>
    <header>
      <h3>{topic.title}</h3>
      <button
        class="link"
        aria-label="{@action_name} of {topic.title}"
        on.click={syllabus.set_taught(topic.rules, not @is_all_taught)}
      >
        {@action_name}
      </button>
    </header>
    for rule in topic.rules {
      <label>
        <input
          type="checkbox"
          aria-label={rule.title}
          checked={not syllabus.untaught.has(rule)}
          on.change={syllabus.set_taught([rule], checked)}
        />
        <span class="title">{rule.title}</span>
        <span class="sample" aria-hidden="true"><Math formula={sample(rule)}/></span>
      </label>
    }
  </div>
}

fn describe(depths: Range) -> Text {
  high = if depths.high == deepest { "{deepest} or more" } else { "{depths.high}" }
  if depths.low == depths.high { high } else { "{depths.low} to {high}" }
}

fn sample(rule: Rule) -> Formula {
  parse(sample_of(rule)).formula catch _ { panic("a rule's sample is mistyped") }
}
