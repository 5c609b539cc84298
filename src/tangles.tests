import ./fixtures { page_of }

fn tangles_in(a: Str, b: Str) -> List<(Int, Int)> {
  tangles_between(page_of(a), page_of(b)).map(tangle => (tangle.start, tangle.end))
}

test "a tangle takes a skip in each book" {
  expect tangles_in("holy holy - end", "holy - holy end") == [(1, 3)]
  expect tangles_in("holy holy - end", "holy holy holy end").is_empty()
}

test "a scribe who was led past a skip by lookalikes starts again from it" {
  expect tangles_in("- - holy - holy holy", "holey lord holy holy holy -") == [(3, 6)]
}

test "comparing allows for a misreading, and read A doesn't" {
  (first, second) = ("holy holey - end", "- holy holy end")
  expect tangles_in(first, second) == [(0, 3)]
  expect line_up([page_of(first), page_of(second)])[1] == page_of(second)
  expect line_up([page_of("holy holy - end"), page_of(second)])[1] == page_of("holy holy - end")
}

fn guidance_in(texts: [Str]) -> List<Guidance> { guidance_for(texts.map(text => page_of(text))) }

test "nothing is taken from a tangle, unless some book is whole in it" {
  expect guidance_in(["a - c", "- b c"]) == [:take_nothing, :take_nothing, :vote([0, 1])]
  expect guidance_in(["a - c", "- b c", "a b c"]) == [:vote([2]), :vote([2]), :vote([0, 1, 2])]
}

test "the books still vote where two tangles overlap, and no one book is whole in both" {
  expect guidance_in(["a - c d", "- b c d", "a b - d"])[..3] == [:vote([2]), :vote([]), :vote([1])]
}
