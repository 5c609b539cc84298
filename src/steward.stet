// Gives orders when the player would rather not. He keeps the shelves full, but never compares
// or mends books, so a player who does can beat him.
import ./choosing
import ./library { Library, Order, Receipt, Task }

// He copies a work once even its newest book is this worn.
const worrying_wear = 35

// Puts the free scribes to work for this decade.
pub fn give_orders(edit game: Library) -> List<Receipt> {
  var receipts = List<Receipt>()
  for task in wishes(game) {
    // He wishes for more than the scribes and the parchment allow, and gets what he can.
    receipt = game.give(Order { task }) catch _ { continue }
    receipts.push(receipt)
  }

  receipts
}

// What he'd like done, most urgent first.
fn wishes(game: Library) -> List<Task> {
  var copies = List<(Int, Task)>(), loans = List<Task>()
  for work in 0..game.families.size {
    survivors = game.survivors(work)
    least_wear = survivors.map(id => game.volumes[id].wear).min() else continue
    best = choosing.best_to_copy(game, work) else continue
    if least_wear >= worrying_wear { copies.push((least_wear, :copying(best))) }
    for id in survivors {
      if id != best and game.volumes[id].place == :shelf { loans.push(:lending(id, :fulda)) }
    }
  }

  copies.sorted_by(((wear, _)) => -wear).map(((_, task)) => task) + loans
}
