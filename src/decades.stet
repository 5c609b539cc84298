// What ten years do to the library.
part of library

const wear_per_decade = 5

// The first decades are spared from fire, so that there's time to make some copies.
const first_fire_year = 860
const fire_chance = 0.07

// In a fire, each book at home may burn, and one that doesn't may be charred.
const burn_chance = 0.2
const char_chance = 0.4

pub type Event =
  | fire_broke_out
  | damaged(BookId, Peril, words: Int)
  | book_lost(BookId, Fate)
  | returned(BookId, House, Gift?)
  | work_lost(Int)
  | succeeded(retired: Text, successor: Scribe)

pub type Gift = parchment(leaves: Int) | book(BookId)

pub fn Library.pass_decade(edit self) -> List<Event> {
  claim @year == old @year + 10
  claim @parchment >= old @parchment

  // Time makes holes, but changes no word, and brings back no lost book.
  claim every id, _ in old @volumes { @has_aged(old self, id) }

  // The only new books are Iona's, and the monk there copies the book that he was lent.
  claim every made, _ in @volumes {
    (old @volumes).has(made) or any lent: BookId { @is_gift_from_iona(old self, made, lent) }
  }

  @year += 10
  var events = List<Event>()
  is_fire = @year >= first_fire_year and @rng.chance(fire_chance)
  if is_fire { events.push(:fire_broke_out) }
  ids = @volumes.keys()
  for at, id in ids {
    invariant @year == old @year + 10 and @parchment >= old @parchment
    invariant every done in 0..at { @has_aged(old self, ids[done]) }
    invariant every left in at..ids.size { @is_untouched(old self, ids[left]) }
    invariant every made, _ in @volumes {
      (old @volumes).has(made)
        or any done in 0..at { @is_gift_from_iona(old self, made, ids[done]) }
    }

    match @volumes[id].place {
      :shelf | :desk => @age_at_home(id, is_fire, edit events)
      :lent(house, due) => @age_abroad(id, house, due, edit events)
      :lost(_, _) => {}
    }
  }

  @change_scribes(edit events)
  @parchment += @parchment_from_flock()
  events
}

// What a decade does to a book. If it's at home it wears, and may get holes, each of which names
// this year and this book. Once it's lost, nothing happens to it.
spec fn Library.has_aged(self, before: Library, id: BookId) -> Bool {
  if not @volumes.has(id) or not before.volumes.has(id) { return false }
  match before.volumes[id].place {
    :shelf | :desk => {
      only_gains_holes(@book(id), before.book(id), id.number, @year)
        and has_worn(@volumes[id], before.volumes[id])
    }
    :lent(_, _) => @book(id) == before.book(id)
    :lost(_, _) => @is_untouched(before, id)
  }
}

spec fn only_gains_holes(book: Book, was: Book, number: Int, year: Int) -> Bool {
  book.origin == was.origin and book.cells.size == was.cells.size and every at, cell in book.cells {
    cell == was.cells[at]
      or (cell is :hole(mishap) and mishap.year == year and mishap.book == number)
  }
}

// No book can take twenty decades of this.
spec fn has_worn(volume: Volume, was: Volume) -> Bool {
  volume.place is :lost(_, _)
    or (volume.place == :shelf and was.wear + fatal_wear.ceil_div(20) <= volume.wear < fatal_wear)
}

spec fn Library.is_untouched(self, before: Library, id: BookId) -> Bool {
  @volumes.has(id) and @volumes.get(id) == before.volumes.get(id) and @book(id) == before.book(id)
}

// It's a copy of a book that was at Iona, and has got home.
spec fn Library.is_gift_from_iona(self, before: Library, made: BookId, lent: BookId) -> Bool {
  before.volumes.get(lent) is some(Volume { place: :lent(:iona, _), .. })
    and @volumes.get(lent) is some(Volume { place: :shelf, .. })
    and @is_fresh_copy(made, lent, "a monk of Iona")
}

// The claim that other books are untouched needs the prover's longer search. After a change here,
// run `stet prove --thorough`, and commit any proof that it saves in proofs/found.
fn Library.age_at_home(edit self, id: BookId, is_fire: Bool, edit events: List<Event>) {
  proved require @volumes.has(id)
  claim @year == old @year and @parchment >= old @parchment
  claim every other: BookId { @volumes.has(other) == (old @volumes).has(other) }
  claim every other, _ in old @volumes { other == id or @is_untouched(old self, other) }
  claim only_gains_holes(@book(id), old @book(id), id.number, @year)
  claim has_worn(@volumes[id], old @volumes[id])

  if is_fire and @rng.chance(burn_chance) { return @lose(id, :burned, edit events) }

  wear = @volumes[id].wear + wear_per_decade
  @volumes[id] = Volume { ..@volumes[id], wear, place: :shelf }
  if is_fire and @rng.chance(char_chance) { @suffer(id, :fire, edit events) }

  // The more worn a book is, the easier it is for damp and mice to get in.
  if @rng.chance(0.004 * F64(wear)) { @suffer(id, :damp, edit events) }
  if @rng.chance(0.002 * F64(wear)) { @suffer(id, :mice, edit events) }
  if @volumes[id].wear >= fatal_wear { @lose(id, :crumbled, edit events) }
}

fn Library.age_abroad(edit self, id: BookId, house: House, due: Int, edit events: List<Event>) {
  proved require @volumes.has(id) and @volumes[id].place == :lent(house, due)
  claim @year == old @year and @parchment >= old @parchment
  claim every other, _ in old @volumes { other == id or @is_untouched(old self, other) }
  claim @volumes.has(id) and @book(id) == old @book(id)
  claim every made, _ in @volumes {
    (old @volumes).has(made) or @is_gift_from_iona(old self, made, id)
  }

  @volumes[id].wear += house.wear
  if @volumes[id].wear >= fatal_wear { return @lose(id, :crumbled, edit events) }
  if @year < due { return }
  if @rng.chance(house.risk) { return @lose(id, :vanished, edit events) }

  @volumes[id].place = :shelf
  events.push(:returned(id, house, @receive_thanks(id, house)))
}

fn Library.receive_thanks(edit self, id: BookId, house: House) -> Gift? {
  match house.thanks {
    :nothing => none
    :parchment => {
      leaves = leaves_to_copy(@families[id.work], :steady).ceil_div(3)
      @parchment += leaves
      :parchment(leaves)
    }
    :new_copy => {
      stranger = Scribe { name: "a monk of {house.title}", hand: :hasty }
      number = @families[id.work].copy_book(id.number, stranger, @year, edit @rng)
      made = BookId { ..id, number }
      @volumes[made] = Volume { place: :shelf }
      :book(made)
    }
  }
}

fn Library.suffer(edit self, id: BookId, peril: Peril, edit events: List<Event>) {
  words = @families[id.work].damage(Mishap { peril, year: @year, book: id.number }, edit @rng)
  @volumes[id].wear += peril.wear
  if words > 0 {
    @volumes[id].is_checked = false
    events.push(:damaged(id, peril, words))
  }
}

fn Library.lose(edit self, id: BookId, fate: Fate, edit events: List<Event>) {
  @volumes[id].place = :lost(fate, @year)
  events.push(:book_lost(id, fate))
  if @survivors(id.work).is_empty() { events.push(:work_lost(id.work)) }
}

fn Library.change_scribes(edit self, edit events: List<Event>) {
  for seat in 0..@desks.size {
    @desks[seat].is_busy = false
    if @desks[seat].retires > @year { continue }

    // The abbot won't fill the room with one kind of scribe.
    hands = Hand.all.filter(hand => @desks.count(desk => desk.scribe.hand == hand) < 2)
    hand = @rng.choice(hands) else panic("three desks can't hold two of every hand")
    successor = Scribe { name: scribe_names[@scribes_hired % scribe_names.size], hand }
    @scribes_hired += 1
    events.push(:succeeded(@desks[seat].scribe.name, successor))
    @desks[seat] = Desk { scribe: successor, retires: retirement(@year, edit @rng) }
  }
}

// On average it's a tenth of what copying every work would take, whatever the library's size. A
// part of a leaf is rounded up or down by chance.
fn Library.parchment_from_flock(edit self) -> Size {
  percent = @rng.between(5, 15)
  (leaves_for_all(@families) * percent + @rng.below(100)) / 100
}
