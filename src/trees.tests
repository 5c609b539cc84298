import ./fixtures { library_of_amens }
import ./library { Order }

test "each copy hangs from its parent" {
  var game = library_of_amens(8)
  for number in [0, 1, 0] {
    _ = game.give(Order { task: :copying(BookId { work: 0, number }), seat: 0 })
    _ = game.pass_decade()
  }

  expect draw(game, 0, id => if id.number % 2 == 1 { ["a remark"] } else { [] }) == [
    "A1 the author's book; SURVIVES",
    "├─A2 by Odo, 800; SURVIVES",
    "│ │  a remark",
    "│ └─A3 by Odo, 810; SURVIVES",
    "└─A4 by Odo, 820; SURVIVES",
    "     a remark",
  ]
}
