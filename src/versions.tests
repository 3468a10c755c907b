type Part = Int where 0 <= it <= 120
type Width = Int where 1 <= it <= 4

test "versions are ordered as their numbers are, however they're padded" (
  first: (Part, Part),
  second: (Part, Part),
  widths: (Width, Width),
) {
  a = Release("Tool {first.0}.{first.1.zero_pad(widths.0)}")
  b = Release("Tool {second.0}.{second.1.zero_pad(widths.1)}")
  expect (a.version < b.version) == (first < second)
}
