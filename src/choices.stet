// How the kinds of choice differ, including the problem that each reports for a mistake.
import ./problems { Problem }

// A choice that counts picks its branch by a number. So its selectors are categories or "=N", it
// may have an offset, and a "#" inside it stands for that number.
pub table Choice | counts: Bool | no_comma: Problem      | bad_selector: Problem | no_other: Problem {
  plural         | true         | :expected_plural_comma | :expected_category    | :missing_plural_other
  ordinal        | true         | :expected_choice_comma | :expected_category    | :missing_choice_other
  select         | false        | :expected_choice_comma | :expected_select_name | :missing_choice_other
}
