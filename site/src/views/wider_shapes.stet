// Looser patterns to try, each with the number of problems that it would offer.
import ../calculus/problem { Problem }
import ../formulas/formula { Formula }
import ../search/search { search }
import ../search/shortlist { Filters, shortlist }
import ../search/widening { widenings }
import ../typesetting/plain_text { text_keeping_letter, text_of }
import ./math { Math }

// Only the patterns that offer more than `total` are shown.
pub view WiderShapes(
  bank: [Problem],
  pattern: Formula,
  letter: Char,
  filters: Filters,
  total: Int,
) {
  live searches = widenings(pattern).map(wider => search(bank, wider))
  live choices = @searches
    .map(found => (found.pattern, shortlist(bank, found.matches, filters).total))
    .filter(((_, count)) => count > total)

  if not @choices.is_empty() {
    <nav class="wider" aria-label="Looser shapes">
      "Or loosen it:"
      for (wider, count) in @choices key wider {
        <a
          href="?q={text_keeping_letter(wider, letter)}"
          aria-label="Loosen to {text_of(wider, letter: letter)}"
        >
          <Math formula={wider} letter={letter}/>
          <small>{count.with_noun("problem", "problems")}</small>
        </a>
      }
    </nav>
  }
}
