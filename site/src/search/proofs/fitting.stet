part of fitting

spec fn is_pairing(both: Fit, firsts: [Fit], seconds: [Fit]) -> Bool {
  (any first in firsts { is_within(first.meanings, both.meanings) })
    and any second in seconds { is_within(second.meanings, both.meanings) }
}

spec fn is_within(few: [Meaning], many: [Meaning]) -> Bool {
  every meaning in few { many.has(meaning) }
}

spec fn has_fit_within(found: [Fit], meanings: [Meaning]) -> Bool {
  any one in found { is_within(one.meanings, meanings) }
}

// Whether the first pattern can have what's taken, and the others can share the rest.
spec fn is_good_start(split: Split, join: Join, patterns: [Formula], meanings: [Meaning]) -> Bool {
  patterns.size > 0
    and (split.taken.size == 1 or (split.taken.size > 1 and patterns[0] is :blank(_)))
    and is_instance(patterns[0], join.of(split.taken), meanings)
    and are_instances(join, patterns[1..], split.rest, meanings)
}

// An instance is still one when the meanings from the pattern's other parts are added.
proof fn instance_keeps(pattern: Formula, formula: Formula, few: [Meaning], many: [Meaning]) {
  about is_instance(pattern, formula, few), is_within(few, many)
  claim if is_instance(pattern, formula, few) and is_within(few, many) {
    is_instance(pattern, formula, many)
  }

  match (pattern, formula) {
    (:sum(patterns), :sum(items)) => instances_keep(:sum, patterns, items, few, many)
    (:product(patterns), :product(items)) => instances_keep(:product, patterns, items, few, many)
    (:quotient(p, q), :quotient(a, b)) | (:power(p, q), :power(a, b)) => {
      instance_keeps(p, a, few, many)
      instance_keeps(q, b, few, many)
    }
    (:call(_, p), :call(_, a)) => instance_keeps(p, a, few, many)
    else => {}
  }
}

proof fn instances_keep(
  join: Join,
  patterns: [Formula],
  items: [Formula],
  few: [Meaning],
  many: [Meaning],
) {
  about are_instances(join, patterns, items, few), is_within(few, many)
  claim if are_instances(join, patterns, items, few) and is_within(few, many) {
    are_instances(join, patterns, items, many)
  }

  if patterns.size > 0 and is_within(few, many) {
    prove every split in splits(items) {
      if is_instance(patterns[0], join.of(split.taken), few)
          and are_instances(join, patterns[1..], split.rest, few) {
        is_instance(patterns[0], join.of(split.taken), many)
          and are_instances(join, patterns[1..], split.rest, many)
      }
    } by {
      instance_keeps(patterns[0], join.of(split.taken), few, many)
      instances_keep(join, patterns[1..], split.rest, few, many)
    }
  }
}
