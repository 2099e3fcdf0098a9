// Looser patterns to try, each with the number of problems that it would offer.
import ../calculus/problem { Problem }
import ../formulas/formula { Formula }
import ../search/loosening { loosenings }
import ../search/search { search }
import ../search/shortlist { Filters, shortlist }
import ../typesetting/plain_text { text_keeping_letter, text_of }
import ./math { Math }

// Only the patterns that offer more than `total` are shown.
pub view LooserShapes(
  bank: [Problem],
  pattern: Formula,
  letter: Char,
  filters: Filters,
  total: Int,
) {
  live searches = loosenings(pattern).map(looser => search(bank, looser))
  live choices = @searches
    .map(found => (found.pattern, shortlist(bank, found.matches, filters).total))
    .filter(((_, count)) => count > total)

  if not @choices.is_empty() {
    <nav class="looser" aria-label="Looser shapes">
      "Or loosen it:"
      for (looser, count) in @choices key looser {
        <a
          href="?q={text_keeping_letter(looser, letter)}"
          aria-label="Loosen to {text_of(looser, letter: letter)}"
        >
          <Math formula={looser} letter={letter}/>
          <small>{count.with_noun("problem", "problems")}</small>
        </a>
      }
    </nav>
  }
}
