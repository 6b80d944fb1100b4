// Sets of numbers that are added by keeping what appears an odd number of times. A set is a list in
// ascending order, since most of them here have only a few members.

pub spec fn is_ascending(items: [Int]) -> Bool {
  every j in 0..items.size {
    every i in 0..j { items[i] < items[j] }
  }
}

// Returns the numbers that appear an odd number of times.
pub fn odd_items(take items: List<Int>) -> List<Int> {
  claim is_ascending(result)
  claim every item: Int { result.has(item) == ((old items).count_of(item) % 2 == 1) }

  items.sort()
  var odd = List<Int>()
  for at, item in items {
    invariant is_ascending(odd)
    invariant every kept in odd { at > 0 and kept <= items[at - 1] }
    invariant every other: Int { odd.has(other) == (items[..at].count_of(other) % 2 == 1) }

    if odd.last() == item { _ = odd.pop() } else { odd.push(item) }
  }

  odd
}

// Returns the numbers that are in just one of two sets.
pub fn add(a: [Int], b: [Int]) -> List<Int> {
  claim if is_ascending(a) and is_ascending(b) {
    is_ascending(result) and every item: Int { result.has(item) == (a.has(item) != b.has(item)) }
  }

  var sum = List<Int>(), i = 0, j = 0
  while i < a.size and j < b.size {
    if a[i] < b[j] {
      sum.push(a[i])
      i += 1
    } else if b[j] < a[i] {
      sum.push(b[j])
      j += 1
    } else {
      i += 1
      j += 1
    }
  }

  sum.extend(a[i..])
  sum.extend(b[j..])
  sum
}

// Whether every number appears an even number of times, so that combining leaves nothing.
pub spec fn cancels(items: [Int]) -> Bool {
  every item in items { items.count_of(item) % 2 == 0 }
}

// A sum is even if its odd terms come in pairs.
pub proof fn sum_of_pairs(items: [Int], term: fn(Int) -> Int) {
  require every item in items { term(item) % 2 == 0 or items.count_of(item) % 2 == 0 }
  claim items.sum(term) % 2 == 0
  decreases items.size

  if items.last() is some(last) {
    spec rest = items[..items.size - 1]
    if term(last) % 2 == 0 {
      sum_of_pairs(rest, term)
    } else {
      if rest.find(last) is some(twin) {
        sum_of_pairs(rest.without(twin), term)
        sum_without(rest, twin, term)
      }
    }
  }
}

// A set has only one list.
pub proof fn same_set(a: [Int], b: [Int]) {
  require is_ascending(a), is_ascending(b)
  require (every item in a { b.has(item) }), every item in b { a.has(item) }
  claim a == b

  if a.size > 0 and b.size > 0 { same_set(a[..a.size - 1], b[..b.size - 1]) }
}
