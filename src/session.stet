// A game as a conversation: each line from the player gets some lines in reply.
import ./choosing
import ./commands { Command }
import ./library { Library, Order, Refusal, Task }
import ./narration
import ./reading
import ./steward
import ./tending
import ./trees

const introduction = """
  You keep the library of a small abbey. Damp, mice and fire are taking it, and no
  book here will last two centuries. Keep its words alive until the year 1300.
  You might begin with: read A, then copy A1, then next.
  """

const help = """
  Each scribe does one job in a decade. Add "by Odo" to choose who does it.
    copy A1           Make a new book from parchment. It inherits A1's mistakes.
    copy A            The same, from the best of A's books on the shelf.
    compare A2 A1 A3  Correct A2 from one or more other books. They fill its gaps.
                      Where they differ, most books win, and a tie goes to A1.
    mend A1           Fill the holes in A1 by guesswork.
    lend A1 Fulda     Send it out of reach of damp, mice and fire, at some risk.
                      Fulda keeps it 20 years, and pays in parchment.
                      Iona keeps it 40, and sends a copy, over a cruel sea.
                      Toledo keeps it 100, in dry air where it ages slowly.
  Then:
    next, next 3      Let one decade pass, or several.
    auto, auto 3      The same, with orders from a steward who never compares.
    tend A C          Have spare scribes check these works and lend old books.
                      Or: tend all, tend none.
    wait              Let decades pass until a tended work needs you.
    read A1, read A   Read a book, or all of a work's books side by side.
    tree A            See which book was copied from which.
    shelf, help, quit
  Steady scribes copy best. Hasty ones skip words, but use a third less parchment.
  Learned ones swap words, but miss nothing when they compare. Use wears a book.
  """

pub type Session {
  pub readonly game: Library,
  tended: List<Int> = [],  // These are the works that the player named, even if they're lost.
  has_quit: Bool = false,
}

pub fn Session.new(take game: Library) -> Session { Session { game } }

pub fn Session.opening(self, seed: Int) -> List<Text> uses nothing {
  ["THE COPYING ROOM (seed {seed})", "", "{introduction}", "", "{help}"] + @shelf()
}

pub fn Session.is_over(self) -> Bool { @has_quit or @game.is_over() }

pub fn Session.reply_to(edit self, line: Str) -> List<Text> uses nothing {
  // Only an order that's accepted or a decade can change the game, or use up any of its luck.
  claim Library.give returned _ or Library.pass_decade called or identical(@game, old @game)

  if line.is_blank() { return [] }
  command = commands.parse(line, @game) catch e { return [e.reply] }
  @obey(command) catch reason { [narration.refusal(reason)] }
}

fn Session.obey(edit self, command: Command) -> List<Text> {
  claim command is :order(_, _) | :copy_work(_, _) | :next(_) | :auto(_) | :wait
    or identical(@game, old @game)

  // No order is given but the player's own and the chores for the works that he tends, unless he
  // has asked for the steward.
  claim before Library.give(_, order) {
    asks_for(command, order, old @game)
      or command is :auto(_)
      or (command is :next(_) | :wait and tending.is_chore(order, old @tended))
  }

  match command {
    :order(task, scribe) => @give(task, scribe)
    :copy_work(work, scribe) => {
      // An empty shelf is reported before anything about the scribe.
      book = choosing.best_to_copy(@game, work) else fail Refusal.no_book_on_shelf(work)
      @give(:copying(book), scribe)
    }
    :next(decades) => @pass(decades, has_steward: false)
    :auto(decades) => @pass(decades, has_steward: true)
    :tend(works) => {
      @tended = works
      narration.tended(@still_tended())
    }
    :show_tended => narration.tended(@still_tended())
    :wait => @wait()
    :read_book(id) => reading.book(@game, id)
    :read_work(work) => reading.work(@game, work)
    :tree(work) => trees.draw(@game, work, _ => [])
    :shelf => @shelf()
    :help => [help]
    :quit => {
      @has_quit = true
      []
    }
  }
}

// It's the task that the player typed, or a copy of the best book of the work that he named. It
// goes to the scribe that he named, if he named one.
spec fn asks_for(command: Command, order: Order, game: Library) -> Bool {
  match command {
    :order(task, scribe) => order.task == task and is_addressed_to(order, scribe, game)
    :copy_work(work, scribe) => order.task is :copying(id)
      and choosing.best_to_copy(game, work) == id
      and is_addressed_to(order, scribe, game)
    else => false
  }
}

spec fn is_addressed_to(order: Order, scribe: Text?, game: Library) -> Bool {
  name = scribe else return order.seat is none
  order.seat is some(seat)
    and game.desks.get(seat) is some(desk)
    and desk.scribe.name.equals_no_case_ascii(name)
}

fn Session.give(edit self, take task: Task, scribe: Text?) -> List<Text> {
  seat = scribe.map(name => seat_of(@game, name))
  [narration.receipt(@game.give(Order { task, seat }))]
}

fn seat_of(game: Library, name: Str) -> Int {
  game.desks.find_where(desk => desk.scribe.name.equals_no_case_ascii(name))
    else fail Refusal.no_such_scribe(name)
}

fn Session.still_tended(self) -> List<Int> {
  @tended.filter(work => not @game.survivors(work).is_empty())
}

fn Session.shelf(self) -> List<Text> {
  works = @still_tended()
  narration.shelf(@game) + if works.is_empty() { [] } else { narration.tended(works) }
}

fn Session.pass(edit self, decades: Int, has_steward: Bool) -> List<Text> {
  var lines = List<Text>()
  for _ in 0..decades {
    lines.append(@finish_decade(has_steward))
    if @game.is_over() { return lines }
  }

  lines + @shelf()
}

fn Session.wait(edit self) -> List<Text> {
  if @still_tended().is_empty() { return narration.tended([]) }

  var lines = List<Text>()
  loop {
    lines.append(@finish_decade(has_steward: false))
    if @game.is_over() { return lines }
    alarms = @tended.filter_map(work => {
      tending.alarm_for(@game, work).map(reason => narration.alarm(work, reason))
    })

    if not alarms.is_empty() { return lines + @shelf() + alarms }
  }
}

fn Session.finish_decade(edit self, has_steward: Bool) -> List<Text> {
  chores = tending.do_chores(edit @game, @tended)
  var lines = narration.work_done(@game.year, chores)
  if has_steward {
    receipts = steward.give_orders(edit @game)
    lines.append(narration.work_done(@game.year, receipts))
  }

  events = @game.pass_decade()
  lines + narration.news(@game, events)
}
