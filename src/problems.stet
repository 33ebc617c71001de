// What can be wrong with a line of a catalog.

pub table Problem | message: Str {
  expected_key    | "expected a key"
  expected_equals | "expected '=' after the key"
  not_utf8        | "this isn't valid UTF-8"
  bad_escape      | `expected one of \{ \} \# \\ \n \t \uXXXX`
}

// Lines and columns start at 1, and a column counts characters.
pub data Report { line: Int, column: Int, problem: Problem }

pub Report is Shown {
  fn text(self) -> Text { "{@line}:{@column}: {@problem.message}" }
}
