// A slow model of `tend`, `wait` and `copy A`: a player who types each chore himself, passes one
// decade at a time, and picks his own books to copy. He goes by what the game prints, except in
// `guesses_made_in`. He shares no code with tending.stet or choosing.stet, and mustn't.
import random
import ./ending
import ./library { Library }
import ./random_play { some_command, start }
import ./session { Session }
import ./shelfmarks { of_book }

// A book as the shelf shows it, such as "A1 worn, 2 holes (Fulda, 840)".
data ShelfItem { name: Text, words: List<Text> }

fn ShelfItem.is_lent(self) -> Bool {
  ["(Fulda", "(Iona", "(Toledo"].any(house => @words.has(house))
}

fn ShelfItem.is_on_shelf(self) -> Bool { not @is_lent() and not @words.has("use)") }

data Row { cost: Int = 0, books: List<ShelfItem> = [] }
data Shelf { parchment: Int, rows: Map<Text, Row> }

fn read_shelf(lines: [Text]) -> Shelf {
  parchment = lines[1].words().list()[5].to_int() else panic("the heading gives the parchment")
  var rows = Map<Text, Row>(), work = ""
  for line in lines[2..lines.size - 1] {
    if not line.starts_with(" ") { work = line[..1] }
    edit row = rows.get_or_insert(work, Row {})
    plain_line = line.replace(",", "")
    words = plain_line.words().list()
    for at, word in words {
      if word is "leaf" | "leaves" and words[at - 1].to_int() is some(cost) {
        row.cost = cost
      } else if word.strip_prefix(work) is some(number) and number.to_int() is not none {
        row.books.push(ShelfItem { name: word, words: [] })
      } else if not row.books.is_empty() {
        row.books[row.books.size - 1].words.push(word)
      }
    }
  }

  Shelf { parchment, rows }
}

type Player {
  sitting: Session,
  checked: Set<Text> = Set(),
  copies_since_mending: Map<Text, List<Text>> = Map(),  // It has a key for each mended book.
}

fn Player.look(edit self) -> Shelf { read_shelf(@sitting.reply_to("shelf")) }

// Types a line, and learns from the reply which books were compared, damaged, mended or copied.
fn Player.say(edit self, line: Str) {
  reply = @sitting.reply_to(line).join(" ").replace(",", "").words().list().join(" ")
  if line.starts_with("compare") and reply.contains("correct") {
    @checked.add(line.words().list()[1])
  }

  var parent = ""
  for sentence in reply.split('.') {
    if ["Damp blots", "Mice eat", "Flames char"].any(harm => sentence.contains(harm)) {
      @checked.retain(name => not sentence.words().has(name))
    }

    said = sentence.words().list()
    if said.last_items(6) is ["guesses", _, "missing", _, "in", book] {
      @copies_since_mending[book] = []
    }

    if said.last_items(5) is ["copies", book, "onto", _, _] { parent = book }
    if said.last_items(5) is ["The", "new", "book", "is", made] { @note_copy(parent, made) }
    if said.last_items(10) is [book, "is", "back", "from", "Iona", _, _, _, "copy", made] {
      @note_copy(book, made)
    }
  }
}

fn Player.note_copy(edit self, parent: Str, made: Str) {
  if edit @copies_since_mending.get(parent) is some(copies) { copies.push(made) }
}

fn Player.do_chores(edit self, works: [Text]) {
  for work in works {
    shelf = @look()
    books = shelf.rows[work].books
    at_hand = books.filter(book => book.is_on_shelf()).map(book => book.name).reversed()
    if at_hand.size >= 2
        and at_hand[0] == books[books.size - 1].name
        and not @checked.has(at_hand[0]) {
      witnesses = at_hand[1..].filter(name => {
        @copies_since_mending.get(name) is not some(copies) or copies.has(at_hand[0])
      })

      if not witnesses.is_empty() { @say("compare {at_hand[0]} {witnesses.join(" ")}") }
    }
  }

  shelf = @look()
  for work in works {
    books = shelf.rows[work].books
    newest = books.last() else continue
    if newest.is_lent() or not @checked.has(newest.name) { continue }
    for book in books[..books.size - 1] {
      if book.is_on_shelf() and not book.words.has("CRUMBLING") {
        return @say("lend {book.name} Fulda")
      }
    }
  }
}

// Returns the lines that `wait` would stop with after this decade.
fn Player.pass_decade(edit self, works: [Text], command: Str) -> List<Text> {
  @do_chores(works)
  before = @look()
  @say(command)
  after = @look()

  var alarms = List<Text>()
  for work in works {
    row = after.rows[work]
    has_lost = before.rows[work].books.any(was => row.books.all(book => book.name != was.name))
    if has_lost and row.books.size == 0 {
      alarms.push("{work} is lost.")
    } else if has_lost and row.books.size == 1 {
      alarms.push("{work} is down to one book.")
    } else if not row.books.any(book => book.words[0] is "fresh" | "sound")
        and row.books.any(book => book.is_on_shelf())
        and after.parchment >= row.cost {
      alarms.push("{work} needs copying.")
    }
  }

  alarms
}

fn Player.wait(edit self, works: [Text]) -> List<Text> {
  shelf = @look()
  if works.all(work => shelf.rows[work].books.is_empty()) { return ["No work is tended."] }
  loop {
    alarms = @pass_decade(works, "next")
    if @sitting.is_over() { return [] }
    if not alarms.is_empty() { return alarms }
  }
}

fn is_reason_to_stop(line: Str) -> Bool {
  ["is lost.", "one book.", "needs copying.", "is tended."].any(end => line.ends_with(end))
}

test "a game with tend and wait is the game of a player who does it all by hand" (seed: u16) {
  set_time_limit(120s)
  (opened, originals) = start(seed)
  var sitting = copy opened, player = Player { sitting: opened }
  var rng = random.new(seed), works = List<Text>()
  while not sitting.is_over() {
    match rng.below(20) {
      0 => {
        works = ["A", "B", "C", "D", "E"]
        rng.shuffle(edit works)
        works.truncate(rng.below(8))
        _ = sitting.reply_to("tend {if works.is_empty() { "none" } else { works.join(" ") }}")
      }
      1..=2 => {
        expect sitting.reply_to("wait").filter(line => is_reason_to_stop(line))
          == player.wait(works)
      }
      3 => {
        command = ["next", "auto"][rng.below(2)]
        expect not sitting.reply_to("{command} 3").any(line => is_reason_to_stop(line))
        for _ in 0..3 {
          if not player.sitting.is_over() { _ = player.pass_decade(works, command) }
        }
      }
      else => {
        command = some_command(sitting.game, edit rng)
        _ = sitting.reply_to(command)
        if command == "next" { _ = player.pass_decade(works, command) } else { player.say(command) }
      }
    }

    expect sitting.game.year == player.sitting.game.year
    expect sitting.game.volumes == player.sitting.game.volumes
  }

  expect ending.report(sitting.game, originals) == ending.report(player.sitting.game, originals)
}

// How many of a book's words the ending would put down to the mending of that very book. Here he
// looks inside the book, rather than follow each guess through the comparisons.
fn guesses_made_in(game: Library, name: Str) -> Int {
  id = game.volumes.keys().first_where(id => of_book(id) == name) else panic("it's on the shelf")
  game.book(id).cells.count(cell => {
    cell is :changed(:guess(_), act, _) and act.job == :repair and act.book == id.number
  })
}

// Reads each of the work's books on the shelf, and names the first that has the most words, apart
// from those that a mender guessed in it.
fn Player.pick_book(edit self, work: Str) -> Text? {
  shelf = @look()
  var best: Text? = none, most = -1
  for book in shelf.rows[work].books {
    if not book.is_on_shelf() { continue }
    page = @sitting.reply_to("read {book.name}").join(" ")
    count = page.words().list()[1..].count(word => word != "___")
      - guesses_made_in(@sitting.game, book.name)
    if count > most {
      best = book.name
      most = count
    }
  }

  best
}

test "a game with copy A is the game of a player who reads the books and names one" (seed: u16) {
  set_time_limit(120s)
  (opened, originals) = start(seed)
  var sitting = copy opened, player = Player { sitting: opened }, rng = random.new(seed)
  while not sitting.is_over() {
    work = ["A", "B", "C", "D", "E"][rng.below(5)]
    scribe = if rng.below(2) == 0 {
      ""
    } else {
      " by {sitting.game.desks[rng.below(3)].scribe.name}"
    }

    // He tries his order on a spare game, so that his own never sees one that's refused.
    var trial = copy player.sitting
    expected: List<Text> = match player.pick_book(work) {
      some(name) => trial.reply_to("copy {name}{scribe}")
      none => ["No book of {work} is on the shelf."]
    }

    if expected[0].contains("The new book is") { player.sitting = trial }
    expect sitting.reply_to("copy {work}{scribe}") == expected
    expect sitting.game.volumes == player.sitting.game.volumes
    expect sitting.reply_to("shelf") == player.sitting.reply_to("shelf")

    command = match rng.below(30) {
      0 => "tend all"
      1 => "tend none"
      else => some_command(sitting.game, edit rng)
    }

    expect sitting.reply_to(command) == player.sitting.reply_to(command)
  }

  expect ending.report(sitting.game, originals) == ending.report(player.sitting.game, originals)
}
