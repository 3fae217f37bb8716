// The scan for trees reaches 0.24 past each edge, and refuses to go as far as 1.
test "no window is too wide or too narrow to scan" (width: u16, height: u16) {
  expect 0.0 < Frame { width: F64(width), height: F64(height) }.spread() < 0.76
}
