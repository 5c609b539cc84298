import ./fixtures { a1, b1, library_of, library_of_amens }

fn understood(line: Str) -> Command { parse(line, library_of("one\n\ntwo")) }

fn reply_to(line: Str) -> Text {
  _ = understood(line) catch e { return e.reply }
  "understood"
}

expect understood("  COPY a1 ") == :order(:copying(a1), none)
expect understood("copy a") == :copy_work(0, none)
expect understood("copy B by Bede") == :copy_work(1, "bede")
expect understood("mend B1 by bede") == :order(:mending(b1), "bede")
expect understood("compare A1 with B1, and A1") == :order(:comparing(a1, [b1, a1]), none)
expect understood("lend A1 to Iona") == :order(:lending(a1, :iona), none)
expect understood("n") == :next(1) and understood("next 12") == :next(12)
expect understood("auto") == :auto(1) and understood("auto 50") == :auto(50)
expect understood("read b") == :read_work(1) and understood("read b1") == :read_book(b1)
expect understood("tree B") == :tree(1) and reply_to("tree C").starts_with("Name one work")
expect understood("tend b, A") == :tend([1, 0]) and understood("tend") == :show_tended
expect understood("tend ALL") == :tend([0, 1]) and understood("tend none") == :tend([])
expect understood("wait") == :wait and reply_to("wait 3").starts_with("Nobody understands")

expect reply_to("copy A2") == "There's no book A2. Books have names such as A1."
expect reply_to("copy \u{1b}") == "There's no book \u{fffd}. Books have names such as A1."
expect reply_to("copy A1 B1") == "Name one book to copy, as in: copy A1"
expect reply_to("compare A1").starts_with("Name a book to correct")
expect reply_to("lend A1 Rome").starts_with("Name a book, and Fulda")
expect reply_to("next 0") == "Time only goes forward, by a decade or more."
expect reply_to("next 99999999999999999999") == "Give a number of decades, as in: next 3"
expect reply_to("next by Odo") == "Nobody understands that. Type help for the commands."

test "any line gets a command or a reply" (line: Text) { expect not reply_to(line).is_empty() }

test "a work whose letters spell a word can be read" {
  library = library_of_amens(535)
  expect parse("read TO", library) == :read_work(534)
}

test "tend takes nothing but works' letters, each once" {
  names = each("A1", "A a", "A B A", "A C", "all A", "none none", "A and B", "A by Odo", "2")
  expect reply_to("tend {names}") == "Name each work once, by its letter, as in: tend A C"
}

test "a work whose letters spell a word can be tended" {
  library = library_of_amens(1000)
  expect parse("tend ALL BY A", library) == :tend([999, 76, 0])
  expect parse("tend ALL", library) is :tend(works) and works.size == 1000
}
