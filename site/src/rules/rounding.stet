// The nearest whole number.
pub fn rounded(count: F64) -> Int {
  count.round().to_int() else panic("a count is a small number")
}
