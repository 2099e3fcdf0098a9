import ./formula { Formula }
import ./order { canonical }
import ./parse { parse }

pub fn formula_of(text: Str) -> Formula {
  canonical(parse(text).formula catch mistake { panic("{text}: {mistake.message}") })
}
