// A run never overwrites its own inputs, whether they're named or piped. test/outputs.sh tries real
// pipes.
import server/scenarios { CommandResult, read_file, run_command, write_file }
import ../main { files_in_out, refusal, rows_of, run_piped, text_of, usual_arguments, with_inputs }
import ../reports
import ./fixtures {
  header, i_and_u_targets, labeled_header, mixed_rows, near_i_targets, same_u, session, usual_i,
}
import ./wording { listing, summary_of }

test "an input is never overwritten" (report: reports.Report) with scenarios {
  with_inputs(header, near_i_targets, () => {
    write_file(report.file, header)
    expect run_command("{report.file} --targets adults.csv --min-samples 3 --out .")
      == refusal("a report would overwrite an input, so choose another --out")
    expect read_file(report.file) == header
  })
}

test "the targets are never overwritten" (report: reports.Report) with scenarios {
  with_inputs(header, near_i_targets, () => {
    write_file(report.file, near_i_targets)
    expect run_command("in.csv --targets {report.file} --min-samples 3 --out .")
      == refusal("a report would overwrite an input, so choose another --out")
    expect read_file(report.file) == near_i_targets
  })
}

test "samples that have a report's name aren't overwritten in their own folder" with scenarios {
  samples = labeled_header + session("ana,v1,40", usual_i, usual_i)
  with_inputs(samples, i_and_u_targets, () => {
    write_file("lab/kept.csv", samples)
    expect run_command("lab/kept.csv --targets adults.csv --min-samples 3 --out lab")
      == refusal("a report would overwrite an input, so choose another --out")
    expect read_file("lab/kept.csv") == samples
  })
}

test "a hidden file that a killed run left is cleared away, unless it's an input" with scenarios {
  hidden = "out/.kept.csv.{each("draft", "permissions")}"
  with_inputs(header + mixed_rows, near_i_targets, () => {
    write_file(hidden, header)
    expect run_command("{hidden} --targets adults.csv --min-samples 3 --out out")
      == refusal("a report would overwrite an input, so choose another --out")
    expect run_command(usual_arguments).exit_code == 0
    expect rows_of("kept.csv").size == 3 and read_file(hidden) is none
  })
}

table Pipe | inputs: Str                       | text: Str {
  samples  | "/dev/stdin --targets adults.csv" | same_u
  targets  | "in.csv --targets /dev/stdin"     | i_and_u_targets
}

fn Pipe.run(self) -> CommandResult {
  write_file("/dev/stdin", @text)
  run_command("{@inputs} --min-samples 3 --out out")
}

fn not_a_report(file: Str) -> CommandResult {
  refusal(
    "{file} may be the piped input, since that report's header wasn't found in it. "
      + "Move it, or choose another --out"
  )
}

test "measurements that are piped from a file with a report's name are left alone" with scenarios {
  with_inputs(same_u, i_and_u_targets, () => {
    write_file("out/vowels.csv", i_and_u_targets.replace(",", ";"))
    expect Pipe.targets.run() == not_a_report("vowels.csv")

    write_file("out/vowels.csv", same_u)
    expect Pipe.samples.run() == not_a_report("vowels.csv")
    by_name = run_command("out/vowels.csv --targets adults.csv --min-samples 3 --out new")
    expect by_name.stdout
      == summary_of(
        totals: "8 samples: 8 kept, 0 rejected",
        overlaps: listing("""
                           36-47mo
          en /u/ ~ es /u/  1.00
          """),
        speakers: listing("""
                           36-47mo
          en /u/ ~ es /u/  0/1
          """),
      )
  })
}

// What a file with a report's name may hold. # stands for that report's header.
table Contents   | text: Str      | may_go: Bool {
  empty          | ""             | true
  header_alone   | "#"            | true
  rows           | "#\n1,2\n"     | true
  crlf_rows      | "#\r\n1,2\r\n" | true
  samples        | same_u         | false
  blank_line     | "\n"           | false
  late_header    | "\n#\n"        | false
  added_column   | "#,notes\n"    | false
  trailing_space | "# \n"         | false
  stray_cr       | "#\r,notes\n"  | false
  marked         | "\u{feff}#\n"  | false
}

test "a run on a pipe replaces a CSV file only if it's empty or has that report's header" (
  report: reports.Report,
  pipe: Pipe,
) with scenarios {
  with_inputs(same_u, i_and_u_targets, () => {
    expected = run_command(usual_arguments)
    (finished, path) = (files_in_out(), "out/{report.file}")
    written = text_of(report.file)
    for contents in Contents.all {
      write_file(path, contents.text.replace("#", written.cut('\n').0))
      before = files_in_out()
      if contents.may_go or not report.file.ends_with(".csv") {
        expect pipe.run() == expected and files_in_out() == finished
      } else {
        expect pipe.run() == not_a_report(report.file) and files_in_out() == before
        expect run_command(usual_arguments) == expected
      }
    }

    expect finished.size == reports.Report.all.size
  })
}

test "a run on a pipe refuses a sessions.csv from before scale_from" with scenarios {
  samples = labeled_header + session("ana,v1,40", usual_i, usual_i)
  earlier = "speaker,session,age_months,kept,screened_out,scale\nana,v1,40,8,0,1.2670\n"
  with_inputs(samples, i_and_u_targets, () => {
    write_file("out/sessions.csv", earlier)
    expect run_piped(samples) == not_a_report("sessions.csv")
    expect text_of("sessions.csv") == earlier
  })
}
