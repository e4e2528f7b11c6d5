// Writes the report that's printed on the terminal.
import ./reasons { Reason }
import ./study { Study }

pub fn accounting(results: Study) -> Text {
  rejected = results.rejected.size.with_commas()
  var out = "{results.row_count.with_noun("sample", "samples")}: "
  out.add("{results.kept_count().with_commas()} kept, {rejected} rejected\n")
  for reason in Reason.all {
    count = results.rejected.count(rejection => rejection.reason == reason)
    if count == 0 { continue }
    out.add("  {count.with_commas().pad_start(rejected.size)} {reason.name}: {reason.meaning}\n")
  }

  out
}
