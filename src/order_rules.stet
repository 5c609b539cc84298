// The terms in which `Library.give` makes its claims. They restate the rules apart from the code in
// orders.stet, and mustn't be merged with it, or one slip would change both.
part of library

pub spec fn Task.names(self, id: BookId) -> Bool {
  match self {
    :copying(book) | :mending(book) | :lending(book, _) => id == book
    :comparing(book, witnesses) => id == book or witnesses.has(id)
  }
}

pub spec fn Task.alters(self, id: BookId) -> Bool {
  self is :mending(book) | :comparing(book, _) and id == book
}

// The order is fair for the scribe that it names. If it names none, someone is free, and it's fair
// for everyone who is.
spec fn Library.must_accept(self, order: Order) -> Bool {
  match order.seat {
    some(seat) => 0 <= seat < @desks.size and @is_fair(order.task, @desks[seat])
    none => any desk in @desks { not desk.is_busy }
      and every desk in @desks { desk.is_busy or @is_fair(order.task, desk) }
  }
}

// The scribe is free, the books are on the shelf and suit the task, and there's parchment for it.
spec fn Library.is_fair(self, task: Task, desk: Desk) -> Bool {
  not desk.is_busy and @has_books_for(task) and @cost_of(task, desk.scribe.hand) <= @parchment
}

spec fn Library.has_books_for(self, task: Task) -> Bool {
  match task {
    :copying(id) => @is_on_shelf(id)
    :comparing(id, witnesses) => @is_on_shelf(id) and every at, witness in witnesses {
      @is_on_shelf(witness)
        and witness.work == id.work
        and witness != id
        and not witnesses[..at].has(witness)
    }
    :mending(id) => @is_on_shelf(id) and any cell in @book(id).cells { cell is :hole(_) }
    :lending(id, house) => @is_on_shelf(id) and every _, volume in @volumes {
      if volume.place is :lent(borrower, _) { borrower != house }
    }
  }
}

// The task was fair for the scribe on the receipt, who is now busy, and it cost what it takes in
// his hand. If the order named a scribe, it was he.
spec fn Library.took_a_fair_desk(self, before: Library, order: Order, scribe: Text) -> Bool {
  any seat, desk in before.desks {
    (order.seat is none or order.seat == seat)
      and before.is_fair(order.task, desk)
      and scribe == desk.scribe.name
      and @desks == before.desks.with_item_at(seat, Desk { ..desk, is_busy: true })
      and @parchment == before.parchment - before.cost_of(order.task, desk.scribe.hand)
  }
}

// A copy takes enough whole leaves for the work in that hand, and other tasks are free.
spec fn Library.cost_of(self, task: Task, hand: Hand) -> Int {
  :copying(id) = task else return 0
  family = @families.get(id.work) else return 0
  family.original.size.ceil_div(hand.words_per_leaf)
}

// Just the leaves on the receipt are spent. No copy is free, and none is made on credit.
spec fn Library.paid_for(self, before: Library, outcome: Outcome) -> Bool {
  :copied(_, _, leaves) = outcome else return @parchment == before.parchment
  @parchment == before.parchment - leaves and 0 < leaves <= before.parchment
}

// Each book that's used is the worse for it, and can't serve another job in this decade.
spec fn Library.used_its_books(self, before: Library, task: Task) -> Bool {
  every id in task.books() {
    @volumes[id].place is :desk | :lent(_, _) and @volumes[id].wear > before.volumes[id].wear
  }
}

// A copy or a repair is signed by the scribe who's on the receipt, with this year and that book. A
// reading that none of the compared books has, true or false, can't come from comparing them.
spec fn Library.wrote_as_ordered(self, before: Library, task: Task, receipt: Receipt) -> Bool {
  match task {
    :copying(parent) => receipt.outcome is :copied(named, made, _)
      and named == parent
      and not before.volumes.has(made)
      and @is_fresh_copy(made, parent, receipt.scribe)
    :mending(id) => {
      act = Act { job: :repair, scribe: receipt.scribe, year: @year, book: id.number }
      families.differs_only_by(@book(id).cells, before.book(id).cells, act)
    }
    :comparing(id, witnesses) => every place, cell in @book(id).cells {
      cell == before.book(id).cells[place]
        or any witness in witnesses { cell == before.book(witness).cells[place] }
    }
    :lending(_, _) => true
  }
}

// The book hangs from its parent in the tree, and differs from it only where this scribe signed.
pub spec fn Library.is_fresh_copy(self, made: BookId, parent: BookId, scribe: Text) -> Bool {
  act = Act { job: :copying, scribe, year: @year, book: made.number }
  has_book(@families, made)
    and has_book(@families, parent)
    and made.work == parent.work
    and @book(made).origin == :copied(parent.number, scribe, @year)
    and families.differs_only_by(@book(made).cells, @book(parent).cells, act)
}
