// Whether no value is in a list twice.
pub spec fn is_distinct<T: Exact + Equal>(values: [T]) -> Bool {
  every j in 0..values.size {
    every i in 0..j { values[i] != values[j] }
  }
}
