// The names of works and books. Works are lettered A to Z, then AA and so on, and a work's books
// are numbered in the order they were made, so B3 is the third book of the second work.
import ./library { BookId }

pub fn of_work(work: Int) -> Text {
  letter = Char(u8('A') + u8(work % 26))
  if work < 26 { "{letter}" } else { "{of_work(work / 26 - 1)}{letter}" }
}

pub fn of_book(id: BookId) -> Text { "{of_work(id.work)}{id.number + 1}" }

expect [0, 25, 26, 701, 702].map(work => of_work(work)) == ["A", "Z", "AA", "ZZ", "AAA"]
expect of_book(BookId { work: 1, number: 2 }) == "B3"
