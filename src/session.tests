// These tests play whole games of random commands, and check the rules from the player's side.
import random
import ./ending
import ./families { Job }
import ./fixtures { library_of_amens }
import ./library { BookId }
import ./random_play { some_book, some_command, start }
import ./shelfmarks { of_book, of_work }

test "every changed word names a job that the player was told of" (seed: u8) {
  (opened, originals) = start(seed)
  var sitting = opened, rng = random.new(seed), jobs = Set<Text>()
  while not sitting.is_over() {
    reply =
      sitting.reply_to(some_command(sitting.game, edit rng)).join(" ").words().list().join(" ")
    jobs.add("{sitting.game.year} {reply}")
  }

  for work, family in sitting.game.families {
    for book in family.books {
      for place, cell in book.cells {
        if cell is :authentic(word) { expect word == originals[work].words[place] }
        :changed(_, act, _) = cell else continue
        name = of_book(BookId { work, number: act.book })
        (opening, mention) = match act.job {
          Job.repair => ("{act.year} {act.scribe} guesses", "in {name}.")
          Job.copying if act.scribe == "a monk of Iona" => ("{act.year} ", "a new copy, {name}.")
          Job.copying => ("{act.year} {act.scribe} copies", "The new book is {name}.")
        }

        expect jobs.any(job => job.starts_with(opening) and job.contains(mention))
      }
    }
  }
}

test "looking at things doesn't change the game" (seed: u8) {
  (opened, originals) = start(seed)
  var quiet = copy opened, curious = copy opened, rng = random.new(seed)
  while not quiet.is_over() {
    work = rng.below(5)
    book = some_book(quiet.game, work, edit rng)
    looks: List<Text> = [
      "shelf",
      "read {of_work(work)}",
      "read {book}",
      "tree {of_work(work)}",
      "copy Z9",
    ]
    _ = curious.reply_to(looks[rng.below(looks.size)])
    command = some_command(quiet.game, edit rng)
    expect curious.reply_to(command) == quiet.reply_to(command)
  }

  expect ending.report(curious.game, originals) == ending.report(quiet.game, originals)
}

test "a lost book stays lost, and a lent or lost book's words don't change" (seed: u8) {
  var sitting = start(seed).0, rng = random.new(seed)
  while not sitting.is_over() {
    before = copy sitting.game
    _ = sitting.reply_to(some_command(sitting.game, edit rng))
    for id, volume in before.volumes {
      if not volume.place.is_at_home() { expect sitting.game.book(id) == before.book(id) }
      if volume.place is :lost(_, _) { expect sitting.game.volumes[id] == volume }
    }
  }
}

test "the game stops in 1300, however many decades are asked for" {
  var sitting = start(1).0
  _ = sitting.reply_to("auto 9223372036854775807")
  expect sitting.is_over() and sitting.game.year == 1300
}

test "next passes the decades asked for, but stops when the last book is lost" (seed: u8) {
  var sitting = start(seed).0
  _ = sitting.reply_to("next 3")
  expect sitting.game.year == 830 and not sitting.is_over()

  _ = sitting.reply_to("next 50")
  game = sitting.game
  expect sitting.is_over() and game.volumes.all((_, volume) => volume.place is :lost(_, _))
  expect game.volumes.any((_, volume) => volume.place is :lost(_, year) and year == game.year)
}

test "the opening fits a terminal of 80 columns" {
  expect start(1).0.opening(1).join("\n").lines().all(line => line.size <= 80)
}

test "the help lists every command" {
  var sitting = start(1).0
  help_text = """
    Each scribe does one job in a decade. Add "by Odo" to choose who does it.
      copy A1           Make a new book from parchment. It inherits A1's mistakes.
      copy A            The same, from the best of A's books on the shelf.
      compare A2 A1 A3  Correct A2 from one or more other books. They fill its gaps.
                        Where they differ, most books win, and a tie goes to A1.
      mend A1           Fill the holes in A1 by guesswork.
      lend A1 Fulda     Send it out of reach of damp, mice and fire, at some risk.
                        Fulda keeps it 20 years, and pays in parchment.
                        Iona keeps it 40, and sends a copy, over a cruel sea.
                        Toledo keeps it 100, in dry air where it ages slowly.
    Then:
      next, next 3      Let one decade pass, or several.
      auto, auto 3      The same, with orders from a steward who never compares.
      tend A C          Have spare scribes check these works and lend old books.
                        Or: tend all, tend none.
      wait              Let decades pass until a tended work needs you.
      read A1, read A   Read a book, or all of a work's books side by side.
      tree A            See which book was copied from which.
      shelf, help, quit
    Steady scribes copy best. Hasty ones skip words, but use a third less parchment.
    Learned ones swap words, but miss nothing when they compare. Use wears a book.
    """
  expect sitting.reply_to("help") == [help_text]
}

// The words on the lines that begin with a book's name.
fn words_beside(name: Str, lines: [Text]) -> List<Text> {
  lines.flat_map(line => (line.strip_prefix("{name} ") else "").words().map(word => "{word}"))
}

test "the player reads just what a book at home says, and nothing of any other" (seed: u8) {
  var sitting = start(seed).0, rng = random.new(seed)
  while not sitting.is_over() {
    work = rng.below(5)
    side_by_side = sitting.reply_to("read {of_work(work)}")
    for id in sitting.game.all_books(work) {
      name = of_book(id)
      alone = sitting.reply_to("read {name}")
      says = sitting.game.book(id).page().filter_map(seen => match seen {
        :word(word) => some("{word}")
        :hole => some("___")
        :skipped => none
      })

      match sitting.game.volumes[id].place {
        :shelf | :desk => {
          expect words_beside(name, [alone.join(" ")]) == says
          expect side_by_side == alone or words_beside(name, side_by_side) == says
          continue
        }
        :lent(house, due) => expect alone == ["{name} is at {house.title} until {due}."]
        :lost(fate, year) => expect alone == ["{name} {fate.name} in {year}."]
      }

      expect words_beside(name, side_by_side).is_empty()
    }

    _ = sitting.reply_to(some_command(sitting.game, edit rng))
  }
}

test "an order goes to the scribe that it names, in any capitals, if there is one" {
  var sitting = start(1).0
  order = each("copy A1", "copy A")
  expect sitting.reply_to("{order} by Zed") == ["No scribe here is called zed."]
  expect sitting.reply_to("{order} by \u{1b}") == ["No scribe here is called \u{fffd}."]
  expect sitting.reply_to("{order} by BEDE")[0].starts_with("Bede copies A1 ")
}

test "an unknown scribe is reported after an unknown book or an empty shelf, and before the rest" {
  var sitting = start(1).0
  _ = sitting.reply_to("copy A1")
  expect sitting.reply_to("copy A3 by Zed") == ["There's no book A3. Books have names such as A1."]
  expect sitting.reply_to("copy A by Zed") == ["No book of A is on the shelf."]
  expect sitting.reply_to(each("copy A1 by Zed", "mend B1 by Zed"))
    == ["No scribe here is called zed."]
}

test "a work whose letters spell a word can be copied" {
  var by_letter = Session(library_of_amens(535))
  var by_name = copy by_letter
  (work, scribe) = each(("TO", ""), ("BY", " by Odo"))
  reply = by_letter.reply_to("copy {work}{scribe}")
  expect reply == ["Odo copies {work}1 onto 1 leaf. The new book is {work}2."]
  expect reply == by_name.reply_to("copy {work}1{scribe}")
}

test "tend replaces the list, which the shelf shows unless it's empty" {
  var sitting = start(1).0
  plain_shelf = sitting.reply_to("shelf")
  expect sitting.reply_to("tend") == ["No work is tended."]
  expect sitting.reply_to("tend c, a") == ["Tended: C, A."]
  expect sitting.reply_to("tend A A") == ["Name each work once, by its letter, as in: tend A C"]
  expect sitting.reply_to("tend") == ["Tended: C, A."]
  expect sitting.reply_to("shelf") == plain_shelf + ["Tended: C, A."]
  expect sitting.reply_to("tend all") == ["Tended: A, B, C, D, E."]
  expect sitting.reply_to("tend B") == ["Tended: B."]
  expect sitting.reply_to("tend none") == ["No work is tended."]
  expect sitting.reply_to("shelf") == plain_shelf
}

test "a lost work is left off the list" {
  var sitting = start(1).0
  for line in ["tend B A", "lend A1 Toledo"] { _ = sitting.reply_to(line) }
  while not sitting.game.survivors(1).is_empty() { _ = sitting.reply_to("next") }
  expect sitting.reply_to("shelf").last() == "Tended: A."
  expect sitting.reply_to(each("tend", "tend A B")) == ["Tended: A."]
  expect sitting.reply_to("tend B") == ["No work is tended."]
  expect sitting.reply_to("shelf") == narration.shelf(sitting.game)
}

test "a long list is wrapped at 80 columns" {
  var sitting = Session(library_of_amens(27))
  lines: List<Text> = [
    "Tended: A, B, C, D, E, F, G, H, I, J, K, L, M, N, O, P, Q, R, S, T, U, V, W, X,",
    "Y, Z, AA.",
  ]
  expect sitting.reply_to("tend all") == lines
  expect sitting.reply_to(each("shelf", "next", "auto")).last_items(2) == lines
}

test "a spare scribe checks a tended work's new copy, once" {
  var sitting = start(1).0
  for line in ["copy A1", "copy B1", "tend A", "next"] { _ = sitting.reply_to(line) }
  expect sitting.game.volumes.all((_, volume) => not volume.is_checked)

  chore = sitting.reply_to("next")[0]
  expect chore.starts_with("810   Alcuin ") and chore.ends_with(" in A2.")
  expect sitting.game.volumes.count((_, volume) => volume.is_checked) == 1
  expect not sitting.reply_to("next").join(" ").contains("correct")
}
