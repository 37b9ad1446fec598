// Arrays of a fixed size.

// A slice's own `map` would make a List.
pub inline fn map<T: Plain, U: Plain, n>(items: [T; n], change: pure fn(T) -> U) -> [U; n] {
  var changed = [change(items[0]); n]
  for i in 1..n { changed[i] = change(items[i]) }
  changed
}
