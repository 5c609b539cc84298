// Reads two pages side by side, to find how long a skip keeps them out of step.
//
// A scribe sees only a page's marks, which are its words and holes. So he pairs the first mark of
// one page with the first of the other, and so on, wherever they stand in the work. Here he pairs
// "c" with "b", sees that they differ, and can line the pages up again at "c":
//
//     a  -  c  d
//     a  b  c  d
//
// Here he pairs "holy" with "holy", so the first page may yet turn out to lack the same word as the
// second. He has to read on to "Lord", where neither is ahead:
//
//     -     holy  holy  Lord
//     holy  holy  -     Lord
import ./scribes { Reading }

// It starts at a place that only one page has, and ends before one that both have, or else with the
// work.
pub data Parting {
  start: Int,
  end: Int,
  pairs_matched: Int,  // how many pairs of marks matched before the first that didn't
  ending: Ending,
}

pub type Ending =
  | same_marks   // The pages have equally many marks here, and they all match.
  | other_marks  // They don't, but both are read equally far, or to the end of the work.
  | broken_off   // A pair didn't match while one page was ahead, so he stopped at the first chance.

// The first parting at or after `from`. The caller says which marks match.
pub fn next_parting(
  a: [Reading],
  b: [Reading],
  from: Int,
  do_match: fn(Reading, Reading) -> Bool,
) -> Parting? {
  var start = from
  while start < a.size and a[start].shows() == b[start].shows() { start += 1 }
  if start == a.size { return none }

  var so_far = Pairing {}
  for place in start..a.size {
    is_in_both = a[place].shows() and b[place].shows()
    if is_in_both and so_far.is_level() { return so_far.parting(start, place) }
    so_far.read_on(a[place], b[place], do_match)
    if is_in_both and so_far.has_mismatch() {
      return Parting { start, end: place, pairs_matched: so_far.matched, ending: :broken_off }
    }
  }

  so_far.parting(start, a.size)
}

// The marks that he has read since the pages parted.
type Pairing {
  in_a: List<Reading> = [],
  in_b: List<Reading> = [],
  matched: Int = 0,  // It stops growing at the first pair that doesn't match.
  has_passed_hole: Bool = false,
}

fn Pairing.is_level(self) -> Bool { @in_a.size == @in_b.size }

fn Pairing.pairs(self) -> Int { min(@in_a.size, @in_b.size) }

fn Pairing.has_mismatch(self) -> Bool { @matched < @pairs() }

// Reads one more place, which makes at most one more pair.
fn Pairing.read_on(edit self, a: Reading, b: Reading, do_match: fn(Reading, Reading) -> Bool) {
  if a.shows() { @in_a.push(a) }
  if b.shows() { @in_b.push(b) }
  if @matched == @pairs() { return }

  (from_a, from_b) = (@in_a[@matched], @in_b[@matched])
  if do_match(from_a, from_b) {
    @matched += 1
  } else if (from_a == :hole or from_b == :hole) and not @has_passed_hole {
    // One hole may hide the same word. If they all could, a charred page would be one parting.
    @has_passed_hole = true
    @matched += 1
  }
}

fn Pairing.parting(self, start: Int, end: Int) -> Parting {
  ending = if @is_level() and not @has_mismatch() { Ending.same_marks } else { Ending.other_marks }
  Parting { start, end, pairs_matched: @matched, ending }
}
