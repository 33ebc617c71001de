// How much longer a translation is expected to be. Short labels grow the most for their size.

// The number of characters of padding for a branch with this many visible characters.
pub table amount(length: Size) -> Size {
  0..=10  => length
  11..=15 => 11
  16..=20 => 14
  21..=30 => 17
  31..=50 => 20
  51..=70 => 21
  else    => (length * 3).ceil_div(10)
}

// The same table as README.md words it, for claims about text of any length.
pub spec fn promised(length: Int) -> Int {
  claim result >= 0

  if length > 70 { return (length * 30 + 99) / 100 }
  if length > 50 { return 21 }
  if length > 30 { return 20 }
  if length > 20 { return 17 }
  if length > 15 { return 14 }
  if length > 10 { return 11 }
  max(length, 0)
}

claim every length: Size { amount(length) == promised(length) }

// A branch grows by at least 30%, so that a tight screen shows, and at most doubles.
claim every length: Size { 3 * length <= 10 * amount(length) <= 10 * length }

// A longer text never gets less padding, as it would at the edges of a table of percentages.
claim every shorter: Size, longer: Size {
  if shorter <= longer { amount(shorter) <= amount(longer) }
}

test amount {
  0    => 0
  1    => 1
  10   => 10
  11   => 11
  15   => 11
  16   => 14
  20   => 14
  21   => 17
  30   => 17
  31   => 20
  50   => 20
  51   => 21
  70   => 21
  71   => 22
  1000 => 300
  1001 => 301
}
