import ./fixtures { a1, assign, b1, library_of }

fn two_works() -> Library { library_of("# Rain\none\n# Snow\ntwo") }

test "the shelf shows each work's cost and books, and who is busy" {
  var game = two_works()
  expect receipt(assign(edit game, :copying(a1)))
    == "Odo copies A1 onto 1 leaf. The new book is A2."
  expect shelf(game) == [
    "",
    "=== The year 800, with 0 leaves of parchment ===",
    "A  Rain  1 leaf  A1 sound (in use)  A2 fresh (in use)",
    "B  Snow  1 leaf  B1 sound",
    "Scribes: Odo (steady, busy), Bede (hasty), Alcuin (learned)",
  ]
}

test "a decade's news is one paragraph" {
  events: List<Event> = [
    :fire_broke_out,
    :damaged(a1, :mice, 1),
    :damaged(b1, :mice, 3),
    :book_lost(b1, :burned),
    :work_lost(1),
  ]
  expect news(two_works(), events) == [
    "800   FIRE breaks out in the library! Mice eat 1 word of A1 and 3 words of B1.",
    "      B1 burns. \"Snow\" is LOST FOREVER.",
  ]
  expect news(two_works(), []).is_empty()
}

expect refusal(:not_on_shelf(b1, :lost(:burned, 900))) == "B1 burned in 900."
