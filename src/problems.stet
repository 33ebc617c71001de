// What can be wrong with a line of a catalog.

pub table Problem       | message: Str {
  expected_key          | "expected a key"
  expected_equals       | "expected '=' after the key"
  not_utf8              | "this isn't valid UTF-8"
  bad_escape            | `expected one of \{ \} \# \\ \n \t \uXXXX`
  unclosed_brace        | `this '{' is never closed`
  stray_brace           | `this '}' closes nothing`
  too_deep              | "more than 64 braces are open"
  expected_name         | "expected a placeholder's name"
  expected_name_end     | `expected '}' or ',' after the placeholder's name`
  expected_kind         | "expected plural, select, selectordinal, number, date or time"
  expected_format_end   | `expected '}' or ',' after the placeholder's kind`
  bad_style             | `a style can't hold '{' or '\'`
  expected_plural_comma | "expected ',' after 'plural'"
  expected_choice_comma | "expected ',' after the choice's kind"
  bad_offset            | "expected digits and a blank after 'offset:'"
  expected_category     | "expected zero, one, two, few, many, other or =N"
  expected_select_name  | "expected a name as the selector"
  expected_branch       | `expected '{' after the selector`
  missing_plural_other  | "this plural has no 'other' branch"
  missing_choice_other  | "this choice has no 'other' branch"
  unclosed_tag          | "this '<' is never closed"
  choice_in_tag         | "a tag can't hold a choice"
}

// Lines and columns start at 1, and a column counts characters.
pub data Report { line: Int, column: Int, problem: Problem }

pub Report is Shown {
  fn text(self) -> Text { "{@line}:{@column}: {@problem.message}" }
}
