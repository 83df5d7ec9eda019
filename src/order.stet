// A merge sort. std's sorts only promise an order if every comparison is proved to return, which
// one that multiplies numbers of any size isn't.

pub trait Ranked: Owned {
  spec precedes(self, other: Self) -> Bool
  comes_before(self, other: Self) -> Bool
    claim result == @precedes(other)
}

// Whether each item precedes all those after it.
pub spec fn is_in_order<T: Ranked>(items: [T]) -> Bool {
  every j in 0..items.size {
    every i in 0..j { items[i].precedes(items[j]) }
  }
}

pub fn sorted<T: Ranked>(take items: List<T>) -> List<T> {
  decreases items.size
  claim is_permutation(result, items)
  claim result.sorted((a, b) => a.precedes(b))

  if items.size < 2 or is_sorted(items) { return items }
  rest = items.split_off(items.size / 2)
  merged(sorted(items), sorted(rest))
}

fn is_sorted<T: Ranked>(items: [T]) -> Bool {
  claim if result { items.sorted((a, b) => a.precedes(b)) }

  for at in 1..items.size {
    invariant is_in_order(items[..min(at, items.size)])

    if not items[at - 1].comes_before(items[at]) { return false }
  }

  true
}

// Works from the back, where items can be taken without a copy.
fn merged<T: Ranked>(take left: List<T>, take right: List<T>) -> List<T> {
  proved require left.sorted((a, b) => a.precedes(b)), right.sorted((a, b) => a.precedes(b))
  claim is_permutation(result, left + right)
  claim result.sorted((a, b) => a.precedes(b))

  var taken = List<T>()
  taken.reserve(left.size + right.size)
  while left.size > 0 or right.size > 0 {
    invariant is_permutation(left + right + taken, old left + old right)
    invariant left.sorted((a, b) => a.precedes(b)), right.sorted((a, b) => a.precedes(b))
    invariant taken.sorted((a, b) => b.precedes(a))
    invariant every later in taken {
      left.all(item => not later.precedes(item)) and right.all(item => not later.precedes(item))
    }

    decreases left.size + right.size

    is_left_last =
      right.size == 0 or (left.size > 0 and right[right.size - 1].comes_before(left[left.size - 1]))
    proof moving_keeps_items(left, right, taken)
    taken.push(if is_left_last { left.pop() else never } else { right.pop() else never })
  }

  taken.reverse()
  taken
}

proof fn moving_keeps_items<T: Exact>(left: [T], right: [T], taken: [T]) {
  claim if left.last() is some(item) {
    is_permutation(left[..left.size - 1] + right + (taken + [item]), left + right + taken)
  }

  claim if right.last() is some(item) {
    is_permutation(left + right[..right.size - 1] + (taken + [item]), left + right + taken)
  }
}

pub proof fn filter_keeps_order<T: Ranked + Copy>(items: [T], keep: fn(T) -> Bool) {
  require is_in_order(items)
  claim is_in_order(items.filter(keep))
}
