// Options and input files that can't be used.
import server/scenarios { read_file, run_command, write_file }
import ../main { refusal, usual_arguments, with_inputs }
import ./fixtures {
  apart, far_i_targets, header, mixed_rows, near_i_targets, scale_header, scaled, session,
}

test "input that can't be used is refused before anything is written" with scenarios {
  with_inputs(header + mixed_rows, near_i_targets, () => {
    expect run_command("x --targets adults.csv --min-samples 3 --out out")
      == refusal("can't read the samples: \"x\": no such file or folder")
    expect run_command("adults.csv --targets adults.csv --min-samples 3 --out out")
      == refusal("can't read the samples: the header has no column called speaker")
    expect run_command("in.csv --targets adults.csv --min-samples 2 --out out").exit_code == 2
    expect run_command("in.csv --targets adults.csv --out out").exit_code == 2
    expect run_command("{usual_arguments} --max-stray 0").exit_code == 2

    write_file("adults.csv", "{near_i_targets}en,i,300,2300")
    expect run_command(usual_arguments) == refusal("can't read the targets: en /i/ has two targets")
    expect read_file("out/kept.csv") is none
  })
}

test "a significance is strictly between 0 and 1, and there's at least 1 speaker" with scenarios {
  (option, values) =
    each(("significance", ["0", "1", "-0.1", "nan"]), ("min-speakers", ["0", "-1", "1.5", "few"]))

  with_inputs(header + mixed_rows, near_i_targets, () => {
    for value in values {
      result = run_command("{usual_arguments} --{option} {value}")
      expect result.exit_code == 2 and result.stdout == "" and result.stderr.contains(option)
    }
  })
}

test "two columns of scales are refused" with scenarios {
  rows = scaled(session("ana,40", apart), ["1.3,1.3"])
  with_inputs("{scale_header.trim()},SCALE\n{rows}", far_i_targets, () => {
    expect run_command(usual_arguments)
      == refusal("can't read the samples: the header has two columns called scale")
  })
}
