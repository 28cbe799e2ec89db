// A term for claims about a list that only grows.

internal spec fn starts_with<T: Exact>(items: [T], earlier: [T]) -> Bool {
  earlier.size <= items.size and every at, item in earlier { identical(items[at], item) }
}
