import ./fixtures { page_of }

// Where the first parting starts and ends, and how, if only equal marks match.
fn first_parting(a: Str, b: Str) -> (Int, Int, Ending)? {
  parting = try next_parting(page_of(a), page_of(b), 0, (x, y) => x == y)
  (parting.start, parting.end, parting.ending)
}

test "pages part only at a place that one of them skipped" {
  expect first_parting("a - _ d", "x - c d") is none
  expect first_parting("a - c d", "a b c d") == (1, 2, :broken_off)
}

test "while the marks match, he reads on until neither page is ahead" {
  expect first_parting("- holy holy Lord", "holy holy - Lord") == (0, 3, :same_marks)
  expect first_parting("- holy holy", "holy holy -") == (0, 3, :same_marks)
  expect first_parting("- holy holy", "holy holy holy") == (0, 3, :other_marks)
}

test "skips that overlap part the pages until both are over" {
  expect first_parting("a - - d e", "a b - - e") == (1, 4, :other_marks)
}

test "one hole matches any word, but a second doesn't" {
  expect first_parting("- _ ho ho end", "ho ho ho - end") == (0, 4, :same_marks)
  expect first_parting("- _ _ ho end", "ho ho ho - end") == (0, 2, :broken_off)
}
