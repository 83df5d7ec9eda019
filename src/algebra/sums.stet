// Sums of Gaussians over a list, with the laws that std has for sums of Ints.

import ./gaussian { Gaussian, add_associates }

pub spec fn sum_of<T: Exact>(items: [T], f: fn(T) -> Gaussian) -> Gaussian {
  if items.size == 0 { return Gaussian.zero() }
  sum_of(items[..items.size - 1], f).add(f(items[items.size - 1]))
}

pub proof fn of_two<T: Exact>(a: T, b: T, f: fn(T) -> Gaussian) {
  claim sum_of([a, b], f) == f(a).add(f(b))
}

// The step of a loop that adds each item to a total that began as `initial`.
pub proof fn one_more<T: Exact>(initial: Gaussian, items: [T], done: Int, f: fn(T) -> Gaussian) {
  require 0 <= done < items.size
  claim initial.add(sum_of(items[..done + 1], f))
    == initial.add(sum_of(items[..done], f)).add(f(items[done]))

  add_associates(initial, sum_of(items[..done], f), f(items[done]))
}

pub proof fn joined<T: Exact>(a: [T], b: [T], f: fn(T) -> Gaussian) {
  claim sum_of(a + b, f) == sum_of(a, f).add(sum_of(b, f))

  if b.size > 0 {
    rest = b[..b.size - 1]
    joined(a, rest, f)
    add_associates(sum_of(a, f), sum_of(rest, f), f(b[b.size - 1]))
  }
}

pub proof fn without<T: Exact>(items: [T], at: Int, f: fn(T) -> Gaussian) {
  require 0 <= at < items.size
  claim sum_of(items, f) == sum_of(items.without(at), f).add(f(items[at]))

  (front, back) = (items[..at], items[at + 1..])
  prove identical(items, items[..at + 1] + back) and identical(items.without(at), front + back)
  joined(items[..at + 1], back, f)
  joined(front, back, f)
  add_associates(sum_of(back, f), sum_of(front, f), f(items[at]))
}

pub proof fn reordered<T: Exact>(a: [T], b: [T], f: fn(T) -> Gaussian) {
  require is_permutation(a, b)
  decreases a.size
  claim sum_of(a, f) == sum_of(b, f)

  if a.size > 0 and b.find_where(item => identical(item, a[a.size - 1])) is some(at) {
    without(b, at, f)
    reordered(a.without(a.size - 1), b.without(at), f)
  }
}

// The lists may differ, as long as they match item by item.
pub proof fn scaled<A: Exact, B: Exact>(
  a: [A],
  f: fn(A) -> Gaussian,
  b: [B],
  g: fn(B) -> Gaussian,
  factor: Gaussian,
) {
  require a.size == b.size, every i in 0..a.size { g(b[i]) == f(a[i]).mul(factor) }
  decreases a.size
  claim sum_of(b, g) == sum_of(a, f).mul(factor)

  if a.size > 0 {
    last = a.size - 1
    scaled(a[..last], f, b[..last], g, factor)
    gaussian.mul_distributes(factor, sum_of(a[..last], f), f(a[last]))
  }
}

pub proof fn matched<A: Exact, B: Exact>(
  a: [A],
  f: fn(A) -> Gaussian,
  b: [B],
  g: fn(B) -> Gaussian,
) {
  require a.size == b.size, every i in 0..a.size { g(b[i]) == f(a[i]) }
  claim sum_of(b, g) == sum_of(a, f)
}

pub proof fn conjugated<T: Exact>(items: [T], f: fn(T) -> Gaussian, g: fn(T) -> Gaussian) {
  require every item in items { g(item) == f(item).conjugate() }
  claim sum_of(items, g) == sum_of(items, f).conjugate()

  if items.size > 0 {
    last = items.size - 1
    conjugated(items[..last], f, g)
    gaussian.conjugate_distributes(sum_of(items[..last], f), f(items[last]))
  }
}

pub proof fn all_zero<T: Exact>(items: [T], f: fn(T) -> Gaussian) {
  claim if items.all(item => f(item) == Gaussian.zero()) { sum_of(items, f) == Gaussian.zero() }

  if items.size > 0 { all_zero(items[..items.size - 1], f) }
}

pub proof fn only_one<T: Exact>(items: [T], at: Int, f: fn(T) -> Gaussian) {
  require 0 <= at < items.size, every i, item in items { i == at or f(item) == Gaussian.zero() }
  claim sum_of(items, f) == f(items[at])
}

pub proof fn filtered<T: Exact>(items: [T], keep: fn(T) -> Bool, f: fn(T) -> Gaussian) {
  require every item in items { keep(item) or f(item) == Gaussian.zero() }
  claim sum_of(items.filter(keep), f) == sum_of(items, f)

  if items.size > 0 { filtered(items[..items.size - 1], keep, f) }
}

pub proof fn flattened<A: Exact, B: Exact>(
  items: [A],
  parts: fn(A) -> List<B>,
  whole: fn(A) -> Gaussian,
  f: fn(B) -> Gaussian,
) {
  require every item in items { whole(item) == sum_of(parts(item), f) }
  claim sum_of(items.flat_map(parts), f) == sum_of(items, whole)

  if items.size > 0 {
    (front, last) = (items[..items.size - 1], items[items.size - 1])
    flattened(front, parts, whole, f)
    joined(front.flat_map(parts), parts(last), f)
  }
}

pub proof fn added<T: Exact>(
  items: [T],
  f: fn(T) -> Gaussian,
  g: fn(T) -> Gaussian,
  both: fn(T) -> Gaussian,
) {
  require every item in items { both(item) == f(item).add(g(item)) }
  claim sum_of(items, both) == sum_of(items, f).add(sum_of(items, g))

  if items.size > 0 {
    (front, last) = (items[..items.size - 1], items[items.size - 1])
    added(front, f, g, both)
    gaussian.add_regroups(sum_of(front, f), sum_of(front, g), f(last), g(last))
  }
}

// A table's rows add up to the same total as its columns.
pub proof fn swapped<R: Exact, C: Exact>(
  rows: [R],
  columns: [C],
  cell: fn(R, C) -> Gaussian,
  row_sum: fn(R) -> Gaussian,
  column_sum: fn(C) -> Gaussian,
) {
  require every row in rows { row_sum(row) == sum_of(columns, column => cell(row, column)) }
  require every column in columns { column_sum(column) == sum_of(rows, row => cell(row, column)) }
  claim sum_of(rows, row_sum) == sum_of(columns, column_sum)

  by_columns(rows, columns, cell, row_sum)
  matched(columns, column => sum_of(rows, row => cell(row, column)), columns, column_sum)
}

proof fn by_columns<R: Exact, C: Exact>(
  rows: [R],
  columns: [C],
  cell: fn(R, C) -> Gaussian,
  row_sum: fn(R) -> Gaussian,
) {
  require every row in rows { row_sum(row) == sum_of(columns, column => cell(row, column)) }
  decreases rows.size
  claim sum_of(rows, row_sum) == sum_of(columns, column => sum_of(rows, row => cell(row, column)))

  if rows.size == 0 {
    all_zero(columns, column => sum_of(rows, row => cell(row, column)))
  } else {
    (front, last) = (rows[..rows.size - 1], rows[rows.size - 1])
    by_columns(front, columns, cell, row_sum)
    added(
      columns,
      column => sum_of(front, row => cell(row, column)),
      column => cell(last, column),
      column => sum_of(rows, row => cell(row, column)),
    )
  }
}

// Setting a Map's key to something that counts for `extra` more adds that to the sum.
pub proof fn updated<K: Key, V>(
  entries: [MapEntry<K, V>],
  key: K,
  value: V,
  extra: Gaussian,
  f: fn(MapEntry<K, V>) -> Gaussian,
) {
  require f(MapEntry { key, value })
    == if map_get(entries, key) is some(was) {
      f(MapEntry { key, value: was }).add(extra)
    } else {
      extra
    }

  claim sum_of(map_with_entry(entries, key, value), f) == sum_of(entries, f).add(extra)

  at = map_index(entries, key)
  if at >= 0 {
    after = map_with_entry(entries, key, value)
    without(entries, at, f)
    without(after, at, f)
    prove identical(after.without(at), entries.without(at))
    add_associates(sum_of(entries.without(at), f), f(entries[at]), extra)
  }
}
