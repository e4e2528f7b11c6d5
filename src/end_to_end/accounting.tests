// Every line of the input is listed as kept or as rejected.
import server/scenarios { read_file, run_command }
import ../main { printed_with, rows_of, run_piped, text_of, usual_arguments, with_inputs }
import ./fixtures {
  header, i_and_u_targets, labeled_header, lower_i, mixed_rows, near_i_targets, said, usual_i,
  usual_u,
}
import ./wording { listing, no_pair, one_pair_apart, summary_of }

test "every line is accounted for" with scenarios {
  with_inputs(header + mixed_rows, near_i_targets, () => {
    result = run_command(usual_arguments)
    expect result.exit_code == 0 and result.stderr == ""
    expect result.stdout.starts_with("""
      6 samples: 3 kept, 3 rejected
        1 bad_formant: F1 or F2 isn't a number
        1 f1_out_of_range: no vowel has such an F1
        1 too_few_to_scale: its session has fewer plausible samples than the minimum
      """)

    expect read_file("out/summary.txt") == result.stdout
    expect rows_of("kept.csv") == [
      "2,ana,,30,en,i,3.029,13.945,0.000",
      "6,ana,,30,es,i,2.960,13.337,0.341",
      "3,ana,,30,es,a,6.525,10.641,0.000",
    ]
    expect rows_of("rejected.csv") == ["4,bad_formant", "5,too_few_to_scale", "7,f1_out_of_range"]
    expect rows_of("sessions.csv") == ["ana,,30,3,1,1.5000,estimate", "ben,,50,0,1,,"]
  })
}

test "a file with no samples gives empty reports" with scenarios {
  with_inputs(header, near_i_targets, () => {
    expect run_command(usual_arguments).stdout.starts_with("0 samples: 0 kept, 0 rejected\n")
    expect rows_of("kept.csv").is_empty()
  })
}

test "each CSV report has its header once, from a file or a pipe" with scenarios {
  with_inputs(header, near_i_targets, () => {
    result = if each(false, true) { run_piped(header) } else { run_command(usual_arguments) }
    expect result.exit_code == 0

    (who, pair) = ("speaker,session,age_months", "language_a,vowel_a,language_b,vowel_b")
    sides = "language_a,vowel_a,samples_a,language_b,vowel_b,samples_b"
    expect text_of("kept.csv") == "line,{who},language,vowel,f1_bark,f2_bark,distance_bark\n"
    expect text_of("rejected.csv") == "line,reason\n"
    expect text_of("sessions.csv") == "{who},kept,screened_out,scale,scale_from\n"
    expect text_of("bilingual.csv") == "{who},{sides},overlap,pillai,p,verdict\n"
    expect text_of("vowels.csv")
      == "age,language,vowel,speakers,samples,f1_bark,f2_bark,distance_bark\n"
    expect text_of("overlap.csv") == "age,{sides},overlap\n"
    expect text_of("speakers_by_age.csv")
      == "age,{pair},speakers,apart,overlapping,unclear,median_overlap\n"
    expect text_of("children.csv") == "speaker,{pair},sessions,course,separated_at_months\n"
  })
}

test "a file with no samples still has a whole summary" with scenarios {
  with_inputs(labeled_header, i_and_u_targets, () => {
    expect printed_with("")
      == summary_of(totals: "0 samples: 0 kept, 0 rejected", overlaps: no_pair, speakers: no_pair)
  })
}

test "a vowel that's scaled to below 0 Bark is still listed" with scenarios {
  rows = "a,30,en,i,2000,5000\na,30,es,i,2000,5000\na,30,es,a,150,400\n"
  with_inputs(header + rows, near_i_targets, () => {
    expect run_command(usual_arguments).exit_code == 0
    expect rows_of("kept.csv")[2].starts_with("4,a,,30,es,a,-0.002,0.834,")
  })
}

test "a spreadsheet's file is read, and each damaged row is counted by its reason" with scenarios {
  damaged = """

    ana,v1,40,en,i,400
    "ana,v1,40,en,i,400,3300
    ana,,40,en,i,400,3300
    ana,v1,3;6,en,i,400,3300
    ana,v1,40,fr,y,400,3300
    ana,v1,40,en,u,900,900

    """

  rows = said("ana,v1,40,en,i", usual_i) + damaged + said(` ana ,"v1",40,es,i`, lower_i)
  samples = "\u{feff}{labeled_header.upper_ascii()}{rows}".replace("\n", "\r\n")
  with_inputs(samples, i_and_u_targets, () => {
    expect printed_with("") == summary_of(
      totals: """
        15 samples: 8 kept, 7 rejected
          1 blank_line: the line is empty
          2 malformed_row: its quotes are broken, or it doesn't have the header's number of cells
          1 missing_label: its speaker or session is empty
          1 bad_age: its age isn't a number of months
          1 no_target: its language and vowel have no adult target
          1 formants_crossed: F2 isn't above F1
        """,
      overlaps: one_pair_apart,
      speakers: one_pair_apart,
    )
  })
}

test "the rarer way of saying a vowel is rejected, unless --max-stray takes it in" with scenarios {
  rows = said("ana,v1,40,en,u", usual_u + usual_u[..2] + ["450,2300", "460,2350"])
    + said("ana,v1,40,es,u", usual_u)
  with_inputs(labeled_header + rows, i_and_u_targets, () => {
    expect printed_with("")
      == summary_of(
        totals: """
          12 samples: 10 kept, 2 rejected
            2 stray: it's too far from the speaker's usual way of saying this vowel
          """,
        overlaps: listing("""
                           36-47mo
          en /u/ ~ es /u/  0.98
          """),
        speakers: listing("""
                           36-47mo
          en /u/ ~ es /u/  0/1
          """),
      )

    expect printed_with("--max-stray 6")
      == summary_of(
        totals: "12 samples: 12 kept, 0 rejected",
        overlaps: listing("""
                           36-47mo
          en /u/ ~ es /u/  0.55
          """),
        speakers: listing("""
                           36-47mo
          en /u/ ~ es /u/  0/1
          """),
      )
  })
}
