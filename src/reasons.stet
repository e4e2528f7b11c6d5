// Why a sample can be rejected. A sample that has several faults gets the first in this table.
pub table Reason   | meaning: Str {
  blank_line       | "the line is empty"
  not_utf8         | "the line isn't UTF-8"
  malformed_row    | "its quotes are broken, or it doesn't have the header's number of cells"
  missing_label    | "its speaker or session is empty"
  bad_age          | "its age isn't a number of months"
  no_target        | "its language and vowel have no adult target"
  bad_formant      | "F1 or F2 isn't a number"
  bad_scale        | "its scale isn't a number from 0.5 to 3"
  conflicting_age  | "its age is over a month from its session's"
  f1_out_of_range  | "no vowel has such an F1"
  f2_out_of_range  | "no vowel has such an F2"
  formants_crossed | "F2 isn't above F1"
  too_few_to_scale | "its session has fewer plausible samples than the minimum"
  stray            | "it's too far from the speaker's usual way of saying this vowel"
}

pub data Rejection { row: Size, reason: Reason }

pub spec fn times_rejected(rejected: [Rejection], row: Int) -> Int {
  rejected.count(each => each.row == row)
}
