// The numbers from 0 up to a size, but not the size itself.
pub fn numbers_below(size: Size) -> List<Int> { List.filled_by(size, number => number) }

expect numbers_below(3) == [0, 1, 2] and numbers_below(0).is_empty()
