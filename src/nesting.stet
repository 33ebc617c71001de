// The fixed stack of the braces that are open on a line.

pub const max_depth = 64

// What's known so far about the inside of one pair of braces, or about the message around them all.
pub data Scope {
  column: Int = 0,           // Where its brace opened.
  visible_length: Size = 0,  // This leaves out the scopes inside it.
  has_other: Bool = false,   // Whether this is a plural that has had an `other` selector.
}

// Braces beyond `max_depth` are only counted, so that the ones around them still pair up.
pub type Nesting {
  pub readonly depth: Size = 0,
  pub innermost: Scope = Scope {},
  outer: [Scope; max_depth] = [Scope {}; max_depth],
}

pub fn Nesting.new() -> Nesting { Nesting {} }

pub fn Nesting.open(edit self, column: Int) {
  if @depth < max_depth {
    @outer[@depth] = @innermost
    @innermost = Scope { column }
  }

  @depth += 1
}

pub fn Nesting.close(edit self) {
  require @depth > 0

  @depth -= 1
  if @depth < max_depth { @innermost = @outer[@depth] }
}

// Empties the stack, and passes on the column of each brace that was open, from left to right.
pub fn Nesting.clear(edit self, unclosed: fn(Int)) {
  if @depth > 0 {
    for scope in @outer[1..min(@depth, max_depth)] { unclosed(scope.column) }
    unclosed(@innermost.column)
  }

  @depth = 0
  @innermost = Scope {}
}
