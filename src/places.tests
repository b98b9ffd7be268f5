test "with one copy, a place is just its lines" {
  places = Places([("ad", 9)])
  expect places.describe([2, 2]) == "line 2"
  expect places.describe([1, 9]) == "lines 1, 9"
}

test "with several copies, each has its name and its own line numbers" {
  places = Places([("ad1", 5), ("ad2", 1), ("spring/ad3", 2)])
  expect places.describe([2, 5, 5, 7]) == "ad1 lines 2, 5; spring/ad3 line 1"
  expect places.describe([6]) == "ad2 line 1"
}

test "a name can't break a line of the report" {
  expect Places([("a\n[b]", 1), ("c", 1)]).describe([1]) == "a\u{FFFD}[b] line 1"
}
