// Understands a line that the player types.
import printf
import ./houses { House }
import ./library { BookId, Library, Task }
import ./numbers { numbers_below }
import ./shelfmarks

pub type Decades = Int where it >= 1

// A scribe's name is as the player typed it, in small letters, and may be nobody's.
pub type Command =
  | order(Task, scribe: Text?)
  | copy_work(Int, scribe: Text?)
  | next(Decades)
  | auto(Decades)
  | tend(works: List<Int>)
  | show_tended
  | wait
  | read_book(BookId)
  | read_work(Int)
  | tree(Int)
  | shelf
  | help
  | quit

pub data Misunderstood { reply: Text }

// These make compare and lend read like English. Elsewhere they may be a work's letters.
const fillers: List<Text> = ["with", "against", "and", "to"]

// Any book or work in the result exists.
pub fn parse(line: Str, library: Library) -> Command {
  plain_line = line.lower_ascii().replace(",", " ")
  var words = plain_line.words().list()

  // This comes before looking for a scribe, since BY may be a work's letters.
  if words is ["tend", ..] { return parse_tend(words[1..], library) }

  if words is ["compare" | "lend", ..] { words.retain(word => not fillers.has(word)) }
  size = words.size
  if size > 2 and words[size - 2] == "by" {
    return parse_order(words[..size - 2], words[size - 1], library)
  }

  match words {
    ["next" | "n"] => :next(1)
    ["next" | "n", count] => :next(parse_decades(count))
    ["auto"] => :auto(1)
    ["auto", count] => :auto(parse_decades(count))
    ["wait"] => :wait
    ["read", name] => match find_work(name, library) {
      some(work) => :read_work(work)
      none => :read_book(find_book(name, library))
    }
    ["read", ..] => fail misunderstood("Name one book or work to read, as in: read A1, or read A")
    ["tree", name] if find_work(name, library) is some(work) => :tree(work)
    ["tree", ..] => fail misunderstood("Name one work by its letter, as in: tree A")
    ["shelf"] => :shelf
    ["help" | "?"] => :help
    ["quit"] => :quit
    else => parse_order(words, none, library)
  }
}

fn parse_order(words: [Str], scribe: Str?, library: Library) -> Command {
  if words is ["copy", name] and find_work(name, library) is some(work) {
    return :copy_work(work, scribe)
  }

  :order(parse_task(words, library), scribe)
}

fn parse_task(words: [Str], library: Library) -> Task {
  match words {
    ["copy", book] => :copying(find_book(book, library))
    ["copy", ..] => fail misunderstood("Name one book to copy, as in: copy A1")
    ["compare", book, _, ..] => {
      :comparing(find_book(book, library), words[2..].map(other => find_book(other, library)))
    }
    ["compare", ..] => {
      fail misunderstood("Name a book to correct, and then its witnesses, as in: compare A2 A1")
    }
    ["mend", book] => :mending(find_book(book, library))
    ["mend", ..] => fail misunderstood("Name one book to mend, as in: mend A1")
    ["lend", book, name] if House.from_name(name) is some(house) => {
      :lending(find_book(book, library), house)
    }
    ["lend", ..] =>
      fail misunderstood("Name a book, and Fulda, Iona or Toledo, as in: lend A1 Iona")
    else => fail misunderstood("Nobody understands that. Type help for the commands.")
  }
}

fn parse_tend(names: [Str], library: Library) -> Command {
  every_work = numbers_below(library.families.size)
  match names {
    [] => :show_tended
    ["all"] => :tend(every_work)
    ["none"] => :tend([])
    else => {
      by_name = Map.of(every_work, work => (shelfmarks.of_work(work).lower_ascii(), work))
      works = names.filter_map(name => by_name.get(name))
      if Set.of(works).size < names.size {
        fail misunderstood("Name each work once, by its letter, as in: tend A C")
      }

      :tend(works)
    }
  }
}

fn parse_decades(word: Str) -> Decades {
  count = word.to_int() else fail misunderstood("Give a number of decades, as in: next 3")
  Decades.of(count) else fail misunderstood("Time only goes forward, by a decade or more.")
}

fn find_book(word: Str, library: Library) -> BookId {
  name = word.upper_ascii()
  library.volumes.keys().first_where(id => shelfmarks.of_book(id) == name)
    else fail misunderstood("There's no book {name}. Books have names such as A1.")
}

fn find_work(word: Str, library: Library) -> Int? {
  for work in 0..library.families.size {
    if shelfmarks.of_work(work).equals_no_case_ascii(word) { return work }
  }

  none
}

fn misunderstood(reply: Str) -> Misunderstood {
  Misunderstood { reply: printf.replace_control_chars(reply) }
}
