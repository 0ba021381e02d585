test "a page limit has to allow two lines in all" {
  (pages, height) = each((1, 1), (0, 9), (9, 0), (-1, 9), (-2, -2), (Int.min_value(), 2))
  expect Limits { pages }.check(Screen { width: 40, height }, 35) fails :limit_too_low
  expect Limits { pages: 1 }.check(Screen { width: 40, height: 2 }, 35) succeeds
  expect Limits { pages: 2 }.check(Screen { width: 40, height: 1 }, 35) succeeds
}

test "a page limit needs 26 cells, and one for each digit in the count of towns" {
  (towns, needed) = each((0, 27), (9, 27), (10, 28), (99, 28), (100, 29), (1880, 30))
  (enough, narrow) = (Screen { width: needed, height: 2 }, Screen { width: needed - 1, height: 2 })
  expect Limits { pages: 2 }.check(enough, towns) succeeds
  expect Limits { lowest: :four }.check(narrow, towns) succeeds
  expect Limits { pages: 2 }.check(narrow, towns) fails :too_narrow_for_limit(cells)
    and cells == needed
}
