// The orders that scribes can be given, and how they're carried out or refused.
part of library

// Each job wears the books that it uses.
const handling_wear = 2

pub type Task =
  | copying(BookId)
  | comparing(BookId, witnesses: List<BookId>)
  | mending(BookId)
  | lending(BookId, House)

pub fn Task.books(self) -> List<BookId> {
  claim every id: BookId { result.has(id) == @names(id) }

  match self {
    :copying(id) | :mending(id) | :lending(id, _) => [id]
    :comparing(id, witnesses) => [id] + witnesses
  }
}

// If no seat is given, the task goes to the free scribe who suits it best.
pub data Order { task: Task, seat: Int? = none }

// The first two come from looking for an order's book and scribe, and the others from `give`.
pub type Refusal =
  | no_book_on_shelf(work: Int)
  | no_such_scribe(Text)
  | not_on_shelf(BookId, Place)
  | same_book_twice
  | different_works
  | no_holes(BookId)
  | already_borrowing(House)
  | all_busy
  | busy(scribe: Text)
  | short_of_parchment(scribe: Text, needed: Int)

pub type Outcome =
  | copied(parent: BookId, made: BookId, leaves: Int)
  | corrected(BookId, places: Int)
  | mended(BookId, guesses: Int)
  | lent(BookId, House, due: Int)

pub data Receipt { scribe: Text, outcome: Outcome }

// Carries out an order, whose books and seat have to exist.
pub fn Library.give(edit self, order: Order) -> Receipt {
  // A fair order is carried out, and no other. A refused one changes nothing.
  claim if (old self).must_accept(order) { succeeds }
  claim if succeeds { @took_a_fair_desk(old self, order, result.scribe) }
  claim if fails { identical(self, old self) }

  // What it does to the parchment, to its books and to their words.
  claim if succeeds { @paid_for(old self, result.outcome) }
  claim if succeeds { @used_its_books(old self, order.task) }
  claim if succeeds { @wrote_as_ordered(old self, order.task, result) }

  // No other book changes or moves.
  claim every id, volume in old @volumes { order.task.names(id) or @volumes.get(id) == volume }
  claim every id, _ in old @volumes { order.task.alters(id) or @book(id) == old @book(id) }

  // The scribe works from just the books that the order names.
  claim before Family.copy_book(family, number, _, _, _) {
    order.task is :copying(id) and family == old @families[id.work] and number == id.number
  }

  claim before Family.mend(family, number, _, _, _) {
    order.task is :mending(id) and family == old @families[id.work] and number == id.number
  }

  claim before Family.compare(family, numbers, _, _) {
    order.task is :comparing(id, witnesses)
      and family == old @families[id.work]
      and numbers == [id.number] + witnesses.map(witness => witness.number)
      and every witness in witnesses { witness.work == id.work }
  }

  if @objection_to(order.task) is some(refusal) { fail refusal }
  seat = order.seat else @best_free_seat(order.task) else fail Refusal.all_busy
  scribe = copy @desks[seat].scribe
  if @desks[seat].is_busy { fail Refusal.busy(scribe.name) }

  outcome = match order.task {
    :copying(parent) => {
      leaves = leaves_to_copy(@families[parent.work], scribe.hand)
      if leaves > @parchment { fail Refusal.short_of_parchment(scribe.name, leaves) }
      @parchment -= leaves
      number = @families[parent.work].copy_book(parent.number, scribe, @year, edit @rng)
      made = BookId { work: parent.work, number }
      @volumes[made] = Volume { place: :desk }
      Outcome.copied(parent, made, leaves)
    }
    :comparing(id, _) => {
      @volumes[id].is_checked = true
      numbers = order.task.books().map(book => book.number)
      Outcome.corrected(id, @families[id.work].compare(numbers, scribe.hand, edit @rng))
    }
    :mending(id) => {
      Outcome.mended(id, @families[id.work].mend(id.number, scribe.name, @year, edit @rng))
    }
    :lending(id, house) => Outcome.lent(id, house, @year + house.years)
  }

  @desks[seat].is_busy = true
  place = if outcome is :lent(_, house, due) { Place.lent(house, due) } else { Place.desk }
  take_down(edit @volumes, order.task.books(), place)
  Receipt { scribe: scribe.name, outcome }
}

fn take_down(edit volumes: Map<BookId, Volume>, ids: [BookId], place: Place) {
  claim every id: BookId { ids.has(id) or volumes.get(id) == (old volumes).get(id) }
  claim every id in ids {
    (old volumes).get(id) is some(was)
      and volumes.get(id) is some(volume)
      and volume.place == place
      and volume.wear > was.wear
  }

  for at, id in ids {
    invariant every other: BookId {
      ids[..at].has(other) or volumes.get(other) == (old volumes).get(other)
    }

    volumes[id] = Volume { ..volumes[id], wear: volumes[id].wear + handling_wear, place }
  }
}

// Why these books can't be used for this task, whoever does it.
fn Library.objection_to(self, task: Task) -> Refusal? {
  claim (result is none) == @has_books_for(task)

  books = task.books()
  if books.first_where(id => @volumes[id].place != :shelf) is some(id) {
    return :not_on_shelf(id, @volumes[id].place)
  }

  if Set.of(books).size < books.size { return :same_book_twice }
  if books.any(id => id.work != books[0].work) { return :different_works }
  if task is :mending(id) and @book(id).hole_count() == 0 { return :no_holes(id) }
  if task is :lending(_, house) and @is_lending_to(house) { return :already_borrowing(house) }
  none
}

fn Library.best_free_seat(self, task: Task) -> Int? {
  claim match result {
    some(seat) => 0 <= seat < @desks.size and not @desks[seat].is_busy
    none => every desk in @desks { desk.is_busy }
  }

  // Work that needs no skill goes to the scribe who's least missed.
  preferred: [Hand; 3] = match task {
    :copying(_) => [:steady, :hasty, :learned]
    :comparing(_, _) => [:learned, :steady, :hasty]
    :mending(_) | :lending(_, _) => [:hasty, :learned, :steady]
  }

  prove every hand: Hand {
    hand == preferred[0] or hand == preferred[1] or hand == preferred[2]
  }

  for hand in preferred {
    seat = @desks.find_where(desk => not desk.is_busy and desk.scribe.hand == hand)
    if seat is not none { return seat }
  }

  none
}
