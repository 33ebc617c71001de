// Lines, columns, lengths and braces are all counted here, since this is the one place where the
// translator may panic. No byte adds more than 1 to a count, so that takes 2^56 bytes of input.
pub inline fn add(edit count: Size, amount: Size) {
  claim count == old count + amount

  count += amount
}
