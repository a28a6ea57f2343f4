import ./samples { Span, window, windows_of }
import ./voyage { first_within }

test "a short tide inside a long one doesn't hide it" {
  tides = TideTable([window(70, 80), window(10, 60), window(20, 30)])
  expect [0, 31, 60, 61, 81].map(time => tides.first_from(time)) == [10, 31, 60, 70, none]
}

test "it finds what reading every tide finds" (spans: List<Span>) {
  listed = windows_of(spans)
  tides = TideTable(listed)
  for time in -1..=46 { expect tides.first_from(time) == first_within(listed, time) }
}
