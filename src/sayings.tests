test "a seed gives five works with different titles" (seed: Int) {
  var rng = random.new(seed), same_rng = random.new(seed)
  works = generate(edit rng)
  expect Set.of(works.map(work => work.title)).size == 5
  expect works.all(work => work.words.count(word => word.ends_with(".")) == 3)
  expect works == generate(edit same_rng)
}

test "every pattern can be filled in" {
  var rng = random.new(1)
  words = fill_in(patterns[each(0..patterns.size)], "love", edit rng)
  expect words.all(word => not word.contains("$"))
}

test "a blank repeats its word, and differs from the other blanks" (seed: Int) {
  var rng = random.new(seed)
  words = fill_in("$b1 $b2 $b1, $q1", "love", edit rng)
  expect words[2] == "{words[0]}," and words[1] != words[0] and words[3] == "love"
}
