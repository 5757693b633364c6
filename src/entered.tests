test "a range may have words around it, and digits in its unit" {
  (text, range) = each(
    ("15000 ppm by weight", "15000 ppm by weight"),
    ("at most 2 wt% zinc", "at most 2 wt%"),
    ("pH 6 to 7", "6 to 7"),
    ("x = 12", "12"),
    ("5 m²", "5 m²"),
  )
  expect read_range(text).quote(text) == range
}

test "anything but one range with no digit left over is refused" {
  expect read_range(each("", "some", "1.5", "5 to almost 10%")) fails :no_range
  expect read_range("1.5 wt% and 2.5 wt%") fails :many_ranges
  expect read_range("1.5 wt% {each("vitamin B3", "TiO₂", "or ½", "or ３")}") fails :stray_digit
}
