// The chores that spare scribes do for the tended works, and when those works need the player. Both
// go by what he can see, and never by what a book says.
import ./library { BookId, Library, Order, Receipt, Task }

// Puts the free scribes to work for this decade. A chore that's refused is passed over.
pub fn do_chores(edit game: Library, tended: [Int]) -> List<Receipt> {
  var receipts = List<Receipt>()
  for work in tended {
    task = check_for(game, work) else continue
    receipt = game.give(Order { task }) catch _ { continue }
    receipts.push(receipt)
  }

  loan = tended.filter_map(work => loan_for(game, work)).first() else return receipts
  receipt = game.give(Order { task: loan }) catch _ { return receipts }
  receipts + [receipt]
}

fn check_for(game: Library, work: Int) -> Task? {
  newest = try game.survivors(work).last()
  if game.volumes[newest].is_checked or game.volumes[newest].place != :shelf { return none }
  witnesses = older_on_shelf(game, newest).reversed()
  if witnesses.is_empty() { none } else { :comparing(newest, witnesses) }
}

fn loan_for(game: Library, work: Int) -> Task? {
  newest = try game.survivors(work).last()
  if not game.volumes[newest].is_checked or not game.volumes[newest].place.is_at_home() {
    return none
  }

  spare = try older_on_shelf(game, newest).first_where(id => game.condition(id) != :crumbling)
  :lending(spare, :fulda)
}

// Oldest first.
fn older_on_shelf(game: Library, than: BookId) -> List<BookId> {
  game.all_books(than.work)
    .filter(id => id.number < than.number and game.volumes[id].place == :shelf)
}

pub type Alarm = lost | down_to_one_book | needs_copying

// Why the decade that has just passed should end a wait for this work, if it should.
pub fn alarm_for(game: Library, work: Int) -> Alarm? {
  survivors = game.survivors(work)
  has_lost_a_book = game.all_books(work).any(id => {
    game.volumes[id].place is :lost(_, year) and year == game.year
  })

  if has_lost_a_book and survivors.is_empty() { return :lost }
  if has_lost_a_book and survivors.size == 1 { return :down_to_one_book }

  needs_copying = survivors.all(id => game.condition(id) is not :fresh | :sound)
    and survivors.any(id => game.volumes[id].place == :shelf)
    and library.leaves_to_copy(game.families[work], :steady) <= game.parchment
  if needs_copying { :needs_copying } else { none }
}
