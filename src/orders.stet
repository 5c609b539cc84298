// The orders that scribes can be given, and how they're carried out or refused.
part of library

// Each job wears the books that it uses.
const handling_wear = 2

pub type Task =
  | copying(BookId)
  | comparing(BookId, witnesses: List<BookId>)
  | mending(BookId)
  | lending(BookId, House)

pub fn Task.books(self) -> List<BookId> {
  claim every id: BookId { result.has(id) == @names(id) }

  match self {
    :copying(id) | :mending(id) | :lending(id, _) => [id]
    :comparing(id, witnesses) => [id] + witnesses
  }
}

pub spec fn Task.names(self, id: BookId) -> Bool {
  match self {
    :copying(book) | :mending(book) | :lending(book, _) => id == book
    :comparing(book, witnesses) => id == book or witnesses.has(id)
  }
}

pub spec fn Task.alters(self, id: BookId) -> Bool {
  self is :mending(book) | :comparing(book, _) and id == book
}

// If no seat is given, the task goes to the free scribe who suits it best.
pub data Order { task: Task, seat: Int? = none }

pub type Refusal =
  | not_on_shelf(BookId, Place)
  | same_book_twice
  | different_works
  | no_holes(BookId)
  | already_borrowing(House)
  | all_busy
  | busy(scribe: Text)
  | short_of_parchment(scribe: Text, needed: Int)

pub type Outcome =
  | copied(parent: BookId, made: BookId, leaves: Int)
  | corrected(BookId, places: Int)
  | mended(BookId, guesses: Int)
  | lent(BookId, House, due: Int)

pub data Receipt { scribe: Text, outcome: Outcome }

// A copy takes enough whole leaves for the work in that hand, and other tasks are free.
spec fn Library.cost_of(self, task: Task, hand: Hand) -> Int {
  :copying(id) = task else return 0
  family = @families.get(id.work) else return 0
  family.original.size.ceil_div(hand.words_per_leaf)
}

spec fn Library.is_fair(self, task: Task, desk: Desk) -> Bool {
  not desk.is_busy and @has_books_for(task) and @cost_of(task, desk.scribe.hand) <= @parchment
}

spec fn Library.has_books_for(self, task: Task) -> Bool {
  match task {
    :copying(id) => @is_on_shelf(id)
    :comparing(id, witnesses) => @is_on_shelf(id) and every at, witness in witnesses {
      @is_on_shelf(witness)
        and witness.work == id.work
        and witness != id
        and not witnesses[..at].has(witness)
    }
    :mending(id) => @is_on_shelf(id) and any cell in @book(id).cells { cell is :hole(_) }
    :lending(id, house) => @is_on_shelf(id) and every _, volume in @volumes {
      if volume.place is :lent(borrower, _) { borrower != house }
    }
  }
}

// The book hangs from its parent in the tree, and differs from it only where this scribe signed.
pub spec fn Library.is_fresh_copy(self, made: BookId, parent: BookId, scribe: Text) -> Bool {
  act = Act { job: :copying, scribe, year: @year, book: made.number }
  has_book(@families, made)
    and has_book(@families, parent)
    and made.work == parent.work
    and @book(made).origin == :copied(parent.number, scribe, @year)
    and families.differs_only_by(@book(made).cells, @book(parent).cells, act)
}

// Carries out an order, whose books and seat have to exist.
pub fn Library.give(edit self, order: Order) -> Receipt {
  claim if fails { identical(self, old self) }
  claim if succeeds {
    @parchment == old @parchment - if result.outcome is :copied(_, _, leaves) { leaves } else { 0 }
  }

  // No copy is free, and none is made on credit.
  claim if succeeds and order.task is :copying(_) {
    result.outcome is :copied(_, _, leaves) and 0 < leaves <= old @parchment
  }

  // A fair order is carried out, and no other. The scribe who does it was free, and is now busy.
  claim if order.seat is some(seat) and 0 <= seat < old @desks.size {
    succeeds == (old self).is_fair(order.task, old @desks[seat])
  }

  claim if order.seat is none and any desk in old @desks { not desk.is_busy } {
    succeeds or any desk in old @desks {
      not desk.is_busy and not (old self).is_fair(order.task, desk)
    }
  }

  claim if succeeds {
    any seat, desk in old @desks {
      (order.seat is none or order.seat == seat)
        and (old self).is_fair(order.task, desk)
        and result.scribe == desk.scribe.name
        and @desks == (old @desks).with_item_at(seat, Desk { ..desk, is_busy: true })
        and @parchment == old @parchment - (old self).cost_of(order.task, desk.scribe.hand)
    }
  }

  // Whatever a scribe reads is on the shelf.
  claim if succeeds {
    every id in order.task.books() { old @volumes[id].place == :shelf }
  }

  // And he works from just the books that the order names.
  claim before Family.copy_book(family, number, _, _, _) {
    order.task is :copying(id) and family == old @families[id.work] and number == id.number
  }

  claim before Family.mend(family, number, _, _, _) {
    order.task is :mending(id) and family == old @families[id.work] and number == id.number
  }

  claim before Family.compare(family, numbers, _, _) {
    order.task is :comparing(id, witnesses)
      and family == old @families[id.work]
      and numbers == [id.number] + witnesses.map(witness => witness.number)
      and every witness in witnesses { witness.work == id.work }
  }

  // A reading that none of those books has, true or false, can't come from comparing them.
  claim if succeeds and order.task is :comparing(id, witnesses) {
    every place, cell in @book(id).cells {
      cell == old @book(id).cells[place]
        or any witness in witnesses { cell == old @book(witness).cells[place] }
    }
  }

  // A copy or a repair is signed by the scribe who's on the receipt, with this year and that book.
  claim if succeeds and order.task is :copying(parent) {
    result.outcome is :copied(named, made, _)
      and named == parent
      and not (old @volumes).has(made)
      and @is_fresh_copy(made, parent, result.scribe)
  }

  claim if succeeds and order.task is :mending(id) {
    act = Act { job: :repair, scribe: result.scribe, year: @year, book: id.number }
    families.differs_only_by(@book(id).cells, old @book(id).cells, act)
  }

  // Each book that's used is the worse for it, and can't serve another job in this decade.
  claim if succeeds {
    every id in order.task.books() {
      @volumes[id].place is :desk | :lent(_, _) and @volumes[id].wear > old @volumes[id].wear
    }
  }

  // No other book changes or moves.
  claim every id, volume in old @volumes { order.task.names(id) or @volumes.get(id) == volume }
  claim every id, _ in old @volumes { order.task.alters(id) or @book(id) == old @book(id) }

  if @objection_to(order.task) is some(refusal) { fail refusal }
  seat = order.seat else @best_free_seat(order.task) else fail Refusal.all_busy
  scribe = copy @desks[seat].scribe
  if @desks[seat].is_busy { fail Refusal.busy(scribe.name) }

  outcome = match order.task {
    :copying(parent) => {
      leaves = leaves_to_copy(@families[parent.work], scribe.hand)
      if leaves > @parchment { fail Refusal.short_of_parchment(scribe.name, leaves) }
      @parchment -= leaves
      number = @families[parent.work].copy_book(parent.number, scribe, @year, edit @rng)
      made = BookId { work: parent.work, number }
      @volumes[made] = Volume { place: :desk }
      Outcome.copied(parent, made, leaves)
    }
    :comparing(id, _) => {
      @volumes[id].is_checked = true
      numbers = order.task.books().map(book => book.number)
      Outcome.corrected(id, @families[id.work].compare(numbers, scribe.hand, edit @rng))
    }
    :mending(id) => {
      Outcome.mended(id, @families[id.work].mend(id.number, scribe.name, @year, edit @rng))
    }
    :lending(id, house) => Outcome.lent(id, house, @year + house.years)
  }

  @desks[seat].is_busy = true
  place = if outcome is :lent(_, house, due) { Place.lent(house, due) } else { Place.desk }
  take_down(edit @volumes, order.task.books(), place)
  Receipt { scribe: scribe.name, outcome }
}

fn take_down(edit volumes: Map<BookId, Volume>, ids: [BookId], place: Place) {
  claim every id: BookId { ids.has(id) or volumes.get(id) == (old volumes).get(id) }
  claim every id in ids {
    (old volumes).get(id) is some(was)
      and volumes.get(id) is some(volume)
      and volume.place == place
      and volume.wear > was.wear
  }

  for at, id in ids {
    invariant every other: BookId {
      ids[..at].has(other) or volumes.get(other) == (old volumes).get(other)
    }

    volumes[id] = Volume { ..volumes[id], wear: volumes[id].wear + handling_wear, place }
  }
}

// Why these books can't be used for this task, whoever does it.
fn Library.objection_to(self, task: Task) -> Refusal? {
  claim (result is none) == @has_books_for(task)

  books = task.books()
  if books.first_where(id => @volumes[id].place != :shelf) is some(id) {
    return :not_on_shelf(id, @volumes[id].place)
  }

  if Set.of(books).size < books.size { return :same_book_twice }
  if books.any(id => id.work != books[0].work) { return :different_works }
  if task is :mending(id) and @book(id).hole_count() == 0 { return :no_holes(id) }
  if task is :lending(_, house) and @is_lending_to(house) { return :already_borrowing(house) }
  none
}

fn Library.best_free_seat(self, task: Task) -> Int? {
  claim match result {
    some(seat) => 0 <= seat < @desks.size and not @desks[seat].is_busy
    none => every desk in @desks { desk.is_busy }
  }

  // Work that needs no skill goes to the scribe who's least missed.
  preferred: [Hand; 3] = match task {
    :copying(_) => [:steady, :hasty, :learned]
    :comparing(_, _) => [:learned, :steady, :hasty]
    :mending(_) | :lending(_, _) => [:hasty, :learned, :steady]
  }

  prove every hand: Hand {
    hand == preferred[0] or hand == preferred[1] or hand == preferred[2]
  }

  for hand in preferred {
    seat = @desks.find_where(desk => not desk.is_busy and desk.scribe.hand == hand)
    if seat is not none { return seat }
  }

  none
}
