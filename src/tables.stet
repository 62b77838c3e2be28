// Returns the array of `f(0)` to `f(n - 1)`, as for a table that's made when the program is built.
pub fn filled_by<T: Plain, n>(f: fn(Int) -> T) -> [T; n] {
  var items = [f(0); n]
  for i in 1..n { items[i] = f(i) }
  items
}
