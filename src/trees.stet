// Draws the family tree of a work's books.
import ./library { BookId, Library }
import ./narration
import ./shelfmarks { of_book }

// `remarks` adds lines of the caller's below each book.
pub fn draw(game: Library, work: Int, remarks: fn(BookId) -> List<Text>) -> List<Text> {
  var lines = List<Text>()
  draw_branch(game, BookId { work, number: 0 }, "", "", remarks, edit lines)
  lines
}

// `branch` goes before the book's own line, and `trunk` before every line below it.
fn draw_branch(
  game: Library,
  id: BookId,
  branch: Str,
  trunk: Str,
  remarks: fn(BookId) -> List<Text>,
  edit lines: List<Text>,
) {
  children = children_of(game, id)
  lines.push("{branch}{of_book(id)} {life_of(game, id)}")
  for remark in corrections_of(game, id) + remarks(id) {
    lines.push("{trunk}{if children.is_empty() { " " } else { "│" }}  {remark}")
  }

  for index, child in children {
    (fork, below) = if index == children.size - 1 { ("└─", "  ") } else { ("├─", "│ ") }
    draw_branch(game, child, "{trunk}{fork}", "{trunk}{below}", remarks, edit lines)
  }
}

fn children_of(game: Library, parent: BookId) -> List<BookId> {
  game.all_books(parent.work)
    .filter(id => game.book(id).origin is :copied(number, _, _) and number == parent.number)
}

fn life_of(game: Library, id: BookId) -> Text {
  birth = match game.book(id).origin {
    :author => "the author's book"
    :copied(_, scribe, year) => "by {scribe}, {year}"
  }

  place = game.volumes[id].place
  match place {
    :shelf | :desk => "{birth}; SURVIVES"
    :lent(house, _) => "{birth}; SURVIVES at {house.title}"
    :lost(_, _) => "{birth}; {narration.whereabouts(place)}"
  }
}

fn corrections_of(game: Library, id: BookId) -> List<Text> {
  sources = game.book(id).sources.map(number => of_book(BookId { ..id, number }))
  if sources.is_empty() { [] } else { ["corrected from {sources.join(", ")}"] }
}
