// Words and lemmas for proofs that count things. Nothing here is compiled.

pub spec fn has_no_repeats<T: Exact + Equal>(items: [T]) -> Bool {
  every j in 0..items.size {
    every i in 0..j { items[i] != items[j] }
  }
}

// If the same items pass in two lists, the same number do.
pub proof fn same_items_count_alike<T: Exact + Equal>(
  a: [T],
  in_a: fn(T) -> Bool,
  b: [T],
  in_b: fn(T) -> Bool,
) {
  require has_no_repeats(a), has_no_repeats(b)
  require every item in a { not in_a(item) or b.has(item) and in_b(item) }
  require every item in b { not in_b(item) or a.has(item) and in_a(item) }
  decreases a.size
  claim a.count(in_a) == b.count(in_b)

  if a.last() is some(item) {
    rest = a[..a.size - 1]
    if in_a(item) and b.find(item) is some(at) {
      same_items_count_alike(rest, in_a, b[..at] + b[at + 1..], in_b)
    } else {
      same_items_count_alike(rest, in_a, b, in_b)
    }
  }
}

// The same, when one item may differ.
pub proof fn count_but_one<T: Exact + Equal>(
  a: [T],
  in_a: fn(T) -> Bool,
  b: [T],
  in_b: fn(T) -> Bool,
  odd: T,
) {
  require has_no_repeats(a), has_no_repeats(b)
  require every item in a { item == odd or not in_a(item) or b.has(item) and in_b(item) }
  require every item in b { item == odd or not in_b(item) or a.has(item) and in_a(item) }
  claim a.count(in_a) - Int(a.has(odd) and in_a(odd))
    == b.count(in_b) - Int(b.has(odd) and in_b(odd))

  same_items_count_alike(all_but(a, in_a, odd), in_a, all_but(b, in_b, odd), in_b)
}

spec fn all_but<T: Exact + Equal>(items: [T], passes: fn(T) -> Bool, odd: T) -> [T] {
  require has_no_repeats(items)
  claim has_no_repeats(result) and not result.has(odd)
  claim (every item in items { item == odd or result.has(item) })
    and every item in result { items.has(item) }
  claim result.count(passes) == items.count(passes) - Int(items.has(odd) and passes(odd))

  at = items.find(odd) else return items
  prove items == items[..at] + [odd] + items[at + 1..]
  items[..at] + items[at + 1..]
}
