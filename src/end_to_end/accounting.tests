// Every line of the input is listed as kept or as rejected.
import server/scenarios { read_file, run_command }
import ../main { rows_of, usual_arguments, with_inputs }
import ./fixtures { header, mixed_rows, near_i_targets }

test "every line is accounted for" with scenarios {
  with_inputs(header + mixed_rows, near_i_targets, () => {
    result = run_command(usual_arguments)
    expect result.exit_code == 0 and result.stderr == ""
    expect result.stdout.starts_with("""
      6 samples: 3 kept, 3 rejected
        1 bad_formant: F1 or F2 isn't a number
        1 f1_out_of_range: no vowel has such an F1
        1 too_few_to_scale: its session has fewer plausible samples than the minimum
      """)

    expect read_file("out/summary.txt") == result.stdout
    expect rows_of("kept.csv") == [
      "2,ana,,30,en,i,3.029,13.945,0.000",
      "6,ana,,30,es,i,2.960,13.337,0.341",
      "3,ana,,30,es,a,6.525,10.641,0.000",
    ]
    expect rows_of("rejected.csv") == ["4,bad_formant", "5,too_few_to_scale", "7,f1_out_of_range"]
    expect rows_of("sessions.csv") == ["ana,,30,3,1,1.5000,estimate", "ben,,50,0,1,,"]
  })
}

test "a file with no samples gives empty reports" with scenarios {
  with_inputs(header, near_i_targets, () => {
    expect run_command(usual_arguments).stdout.starts_with("0 samples: 0 kept, 0 rejected\n")
    expect rows_of("kept.csv").is_empty()
  })
}

test "a vowel that's scaled to below 0 Bark is still listed" with scenarios {
  rows = "a,30,en,i,2000,5000\na,30,es,i,2000,5000\na,30,es,a,150,400\n"
  with_inputs(header + rows, near_i_targets, () => {
    expect run_command(usual_arguments).exit_code == 0
    expect rows_of("kept.csv")[2].starts_with("4,a,,30,es,a,-0.002,0.834,")
  })
}
