// What ten years do to the library.
part of library

const wear_per_decade = 5

// The first decades are spared from fire, so that there's time to make some copies.
const first_fire_year = 860
const fire_chance = 0.07

// In a fire, each book at home may burn, and one that doesn't may be charred.
const burn_chance = 0.2
const char_chance = 0.4

pub type Event =
  | fire_broke_out
  | damaged(BookId, Peril, words: Int)
  | book_lost(BookId, Fate)
  | returned(BookId, House, Gift?)
  | work_lost(Int)
  | succeeded(retired: Text, successor: Scribe)

pub type Gift = parchment(leaves: Int) | book(BookId)

pub fn Library.pass_decade(edit self) -> List<Event> {
  claim @year == old @year + 10

  @year += 10
  var events = List<Event>()
  is_fire = @year >= first_fire_year and @rng.chance(fire_chance)
  if is_fire { events.push(:fire_broke_out) }
  for id in @volumes.keys() {
    match @volumes[id].place {
      :shelf | :desk => @age_at_home(id, is_fire, edit events)
      :lent(house, due) => @age_abroad(id, house, due, edit events)
      :lost(_, _) => {}
    }
  }

  @change_scribes(edit events)
  @parchment += @parchment_from_flock()
  events
}

fn Library.age_at_home(edit self, id: BookId, is_fire: Bool, edit events: List<Event>) {
  if is_fire and @rng.chance(burn_chance) { return @lose(id, :burned, edit events) }

  wear = @volumes[id].wear + wear_per_decade
  @volumes[id] = Volume { wear, place: :shelf }
  if is_fire and @rng.chance(char_chance) { @suffer(id, :fire, edit events) }

  // The more worn a book is, the easier it is for damp and mice to get in.
  if @rng.chance(0.004 * F64(wear)) { @suffer(id, :damp, edit events) }
  if @rng.chance(0.002 * F64(wear)) { @suffer(id, :mice, edit events) }
  if @volumes[id].wear >= fatal_wear { @lose(id, :crumbled, edit events) }
}

fn Library.age_abroad(edit self, id: BookId, house: House, due: Int, edit events: List<Event>) {
  @volumes[id].wear += house.wear
  if @volumes[id].wear >= fatal_wear { return @lose(id, :crumbled, edit events) }
  if @year < due { return }
  if @rng.chance(house.risk) { return @lose(id, :vanished, edit events) }

  @volumes[id].place = :shelf
  events.push(:returned(id, house, @receive_thanks(id, house)))
}

fn Library.receive_thanks(edit self, id: BookId, house: House) -> Gift? {
  match house.thanks {
    :nothing => none
    :parchment => {
      leaves = leaves_to_copy(@families[id.work], :steady).ceil_div(3)
      @parchment += leaves
      :parchment(leaves)
    }
    :new_copy => {
      stranger = Scribe { name: "a monk of {house.title}", hand: :hasty }
      number = @families[id.work].copy_book(id.number, stranger, @year, edit @rng)
      made = BookId { ..id, number }
      @volumes[made] = Volume { place: :shelf }
      :book(made)
    }
  }
}

fn Library.suffer(edit self, id: BookId, peril: Peril, edit events: List<Event>) {
  words = @families[id.work].damage(Mishap { peril, year: @year, book: id.number }, edit @rng)
  @volumes[id].wear += peril.wear
  if words > 0 { events.push(:damaged(id, peril, words)) }
}

fn Library.lose(edit self, id: BookId, fate: Fate, edit events: List<Event>) {
  @volumes[id].place = :lost(fate, @year)
  events.push(:book_lost(id, fate))
  if @survivors(id.work).is_empty() { events.push(:work_lost(id.work)) }
}

fn Library.change_scribes(edit self, edit events: List<Event>) {
  for seat in 0..@desks.size {
    @desks[seat].is_busy = false
    if @desks[seat].retires > @year { continue }

    // The abbot won't fill the room with one kind of scribe.
    hands = Hand.all.filter(hand => @desks.count(desk => desk.scribe.hand == hand) < 2)
    hand = @rng.choice(hands) else panic("three desks can't hold two of every hand")
    successor = Scribe { name: scribe_names[@scribes_hired % scribe_names.size], hand }
    @scribes_hired += 1
    events.push(:succeeded(@desks[seat].scribe.name, successor))
    @desks[seat] = Desk { scribe: successor, retires: retirement(@year, edit @rng) }
  }
}

// On average it's a tenth of what copying every work would take, whatever the library's size. A
// part of a leaf is rounded up or down by chance.
fn Library.parchment_from_flock(edit self) -> Size {
  percent = @rng.between(5, 15)
  (leaves_for_all(@families) * percent + @rng.below(100)) / 100
}
