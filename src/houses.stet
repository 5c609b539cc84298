// The other houses that borrow books. Each takes one at a time, and has no damp, mice or fire.

// What comes back with the book.
pub type Thanks = parchment | new_copy | nothing

// `risk` is the chance that the book never comes home, and `wear` is for each decade.
pub table House | title: Str | years: Int | risk: F64 | wear: Size | thanks: Thanks {
  fulda         | "Fulda"    | 20         | 0.05      | 5          | :parchment
  iona          | "Iona"     | 40         | 0.15      | 5          | :new_copy
  toledo        | "Toledo"   | 100        | 0.1       | 2          | :nothing
}
