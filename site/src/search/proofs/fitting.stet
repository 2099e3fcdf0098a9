part of fitting

spec fn Pairing.gives(self, both: Formula, first: Formula, second: Formula) -> Bool {
  match self {
    :quotient => both == :quotient(first, second)
    :power => both == :power(first, second)
    :first_and_rest(join) => join.is_top_of(both)
      and both.parts().size > 0
      and both.parts()[0] == first
      and both.parts()[1..] == second.parts()
  }
}

spec fn is_within(few: [Meaning], many: [Meaning]) -> Bool {
  every meaning in few { many.has(meaning) }
}

spec fn has_fit_within(found: [Fit], meanings: [Meaning]) -> Bool {
  any one in found { is_within(one.meanings, meanings) }
}

// An instance is still one when the meanings from the pattern's other parts are added.
proof fn instance_keeps(pattern: Formula, formula: Formula, few: [Meaning], many: [Meaning]) {
  about is_instance(pattern, formula, few), is_within(few, many)
  claim if is_instance(pattern, formula, few) and is_within(few, many) {
    is_instance(pattern, formula, many)
  }

  match (pattern, formula) {
    (:sum(patterns), :sum(items)) => instances_keep(:sum, patterns, items, few, many)
    (:product(patterns), :product(items)) => instances_keep(:product, patterns, items, few, many)
    (:quotient(p, q), :quotient(a, b)) | (:power(p, q), :power(a, b)) => {
      instance_keeps(p, a, few, many)
      instance_keeps(q, b, few, many)
    }
    (:call(_, p), :call(_, a)) => instance_keeps(p, a, few, many)
    else => {}
  }
}

proof fn instances_keep(
  join: Join,
  patterns: [Formula],
  items: [Formula],
  few: [Meaning],
  many: [Meaning],
) {
  about are_instances(join, patterns, items, few), is_within(few, many)
  claim if are_instances(join, patterns, items, few) and is_within(few, many) {
    are_instances(join, patterns, items, many)
  }

  if patterns.size > 0 and is_within(few, many) {
    prove every split in splits(items) {
      if is_instance(patterns[0], join.of(split.taken), few)
          and are_instances(join, patterns[1..], split.rest, few) {
        is_instance(patterns[0], join.of(split.taken), many)
          and are_instances(join, patterns[1..], split.rest, many)
      }
    } by {
      instance_keeps(patterns[0], join.of(split.taken), few, many)
      instances_keep(join, patterns[1..], split.rest, few, many)
    }
  }
}

proof fn filling_keeps(pattern: Formula, marked: Formula, few: [Meaning], many: [Meaning]) {
  about is_filled_in(pattern, marked, few), is_within(few, many)
  claim if is_filled_in(pattern, marked, few) and is_within(few, many) {
    is_filled_in(pattern, marked, many)
  }

  match (pattern, marked) {
    (:sum(patterns), :sum(parts)) | (:product(patterns), :product(parts)) =>
      fillings_keep(patterns, parts, few, many)
    (:quotient(p, q), :quotient(a, b)) | (:power(p, q), :power(a, b)) => {
      filling_keeps(p, a, few, many)
      filling_keeps(q, b, few, many)
    }
    (:call(_, p), :call(_, a)) => filling_keeps(p, a, few, many)
    else => {}
  }
}

proof fn fillings_keep(patterns: [Formula], parts: [Formula], few: [Meaning], many: [Meaning]) {
  about are_filled_in(patterns, parts, few), is_within(few, many)
  claim if are_filled_in(patterns, parts, few) and is_within(few, many) {
    are_filled_in(patterns, parts, many)
  }

  if patterns.size > 0 and parts.size > 0 {
    filling_keeps(patterns[0], parts[0], few, many)
    fillings_keep(patterns[1..], parts[1..], few, many)
  }
}
