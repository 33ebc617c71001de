// The fixed stack of the braces that are open on a line.
import ./choices { Choice }
import ./counts
import ./model

pub const max_depth = 64

// What's known so far about the inside of one pair of braces, or about the message around them all.
pub data Scope {
  column: Int = 0,           // Where its brace opened.
  visible_length: Size = 0,  // This leaves out the scopes inside it.
  has_other: Bool = false,   // Whether this is a choice that has had an `other` selector.
  has_count: Bool = false,   // Whether this is a plural or an ordinal, or is inside one.
  choice: Choice? = none,    // Which kind of choice this is, if it's one.
}

// Braces beyond `max_depth` are only counted, so that the ones around them still pair up.
pub type Nesting {
  pub readonly depth: Size = 0,
  pub innermost: Scope = Scope {},
  outer: [Scope; max_depth] = [Scope {}; max_depth],
}

spec fn Scope.model(self) -> model.Scope {
  model.Scope {
    column: @column,
    visible_length: @visible_length,
    has_other: @has_other,
    has_count: @has_count,
    choice: @choice,
  }
}

// This leaves out the slots that aren't in use, so nothing that's left in them can matter.
pub spec fn Nesting.model(self) -> model.Nesting {
  model.Nesting {
    depth: @depth,
    innermost: @innermost.model(),
    outer: @outer[..min(@depth, max_depth)].map(scope => scope.model()),
  }
}

pub fn Nesting.new() -> Nesting { Nesting {} }

pub fn Nesting.open(edit self, column: Int) {
  claim @model() == (old self).model().open(column)

  if @depth < max_depth {
    @outer[@depth] = @innermost
    @innermost = Scope { column, has_count: @innermost.has_count }
  }

  counts.add(edit @depth, 1)
}

pub fn Nesting.close(edit self) {
  require @depth > 0
  claim @model() == (old self).model().close()

  @depth -= 1
  if @depth < max_depth { @innermost = @outer[@depth] }
}

// The number of open braces whose columns are known.
pub fn Nesting.stored_depth(self) -> Size { min(@depth, max_depth) }

// Where one of those opened, counting from the left.
pub fn Nesting.opened_at(self, index: Size) -> Int {
  require index < @stored_depth()
  claim result == @model().columns()[index]

  if index + 1 < @stored_depth() { @outer[index + 1].column } else { @innermost.column }
}

pub fn Nesting.clear(edit self) {
  claim @model() == model.Nesting {}

  @depth = 0
  @innermost = Scope {}
}
