// Nothing is reported from too few samples, or of a group that has too few speakers.
import server/scenarios { run_command, write_file }
import ../main { chart, printed_with, rows_of, usual_arguments, with_inputs }
import ./fixtures {
  far_i_targets, header, labeled_header, near_i_targets, opposite_children, within_one_band,
}
import ./wording { no_pair, summary_of }

test "the minimum counts kept samples, on each side of a comparison" with scenarios {
  rows = "ana,30,en,i,300,2300\nana,30,es,a,700,1400\n".repeat(3)
    + "ana,30,es,i,280,2200\nana,30,es,i,280,2200\nana,30,es,i,280,900\n"
  with_inputs(header + rows, near_i_targets, () => {
    expect run_command(usual_arguments).exit_code == 0
    expect rows_of("vowels.csv") == [
      "24-35mo,en,i,1,3,3.029,13.945,0.000",
      "24-35mo,es,i,1,2,,,",
      "24-35mo,es,a,1,3,6.525,10.641,0.000",
    ]
    expect rows_of("overlap.csv")
      == ["24-35mo,en,i,3,es,i,2,", "24-35mo,en,i,3,es,a,3,0.000", "24-35mo,es,i,2,es,a,3,"]
  })
}

test "a band's samples don't count toward a speaker's minimum" with scenarios {
  with_inputs(header + opposite_children, near_i_targets, () => {
    printed = run_command("in.csv --targets adults.csv --min-samples 4 --out out").stdout
    expect printed.contains(
      "of those compared\nNo pair has enough samples and speakers to be compared."
    )
    expect rows_of("bilingual.csv").is_empty()
    expect rows_of("overlap.csv")[0].starts_with("24-35mo,en,i,6,es,i,6,0.")
  })
}

test "a vowel is drawn only from the minimum on" with scenarios {
  rows = "{opposite_children}ana,30,en,i,345,2000\nben,30,en,i,276,2500"
  with_inputs(header + rows, near_i_targets, () => {
    for (minimum, drawn) in [(6, 2), (7, 1), (8, 0)] {
      _ = run_command("in.csv --targets adults.csv --min-samples {minimum} --out out")
      expect chart().count("<polygon") == drawn
    }
  })
}

test "a band pools its sessions, and counts each speaker once" with scenarios {
  rows = "ana,30,en,i,450,3450\nana,35,en,i,420,3220\nben,24,en,i,480,3680\n".repeat(3)
  with_inputs(header + rows, near_i_targets, () => {
    expect run_command(usual_arguments).exit_code == 0
    expect rows_of("vowels.csv") == ["24-35mo,en,i,2,9,3.029,13.945,0.000"]

    expect run_command("{usual_arguments} --band-months 6").exit_code == 0
    expect rows_of("vowels.csv")
      == ["24-29mo,en,i,1,3,3.029,13.945,0.000", "30-35mo,en,i,1,6,3.029,13.945,0.000"]
  })
}

// Three sessions of two speakers have the English, and only one speaker has the Spanish.
const one_speaks_spanish = """
  ana,30,en,i,300,2300
  ana,30,es,a,1100,1200
  ana,31,en,i,300,2300
  ana,31,es,a,1100,1200
  ben,30,en,i,300,2300

  """.repeat(5)

test "a vowel with too few speakers has no mean, distance, ellipse or overlap" with scenarios {
  (fewest, shown) = each((1, 2), (2, 1), (3, 0))
  with_inputs(header + one_speaks_spanish, near_i_targets, () => {
    expect run_command("{usual_arguments} --min-speakers {fewest}").exit_code == 0
    withheld: List<Text> = ["24-35mo,en,i,2,15,,,", "24-35mo,es,a,1,10,,,"]
    expect rows_of("vowels.csv").filter(row => row.ends_with(",")) == withheld[shown..]
    expect (rows_of("overlap.csv") == ["24-35mo,en,i,15,es,a,10,"]) == (shown < 2)
    expect chart().count("<polygon") == shown
    expect chart().contains("needs 3 samples from {fewest} speakers.") == (fewest > 1)
    expect rows_of("bilingual.csv").size == 2 and rows_of("kept.csv").size == 25
  })
}

test "the chart's axes don't give away a vowel that has too few speakers" with scenarios {
  with_inputs(header + "ana,30,es,a,700,1400\n".repeat(3), near_i_targets, () => {
    _ = run_command("{usual_arguments} --min-speakers 2")
    on_target = chart()
    write_file("in.csv", header + "ana,30,es,a,980,1000\n".repeat(3))
    expect run_command("{usual_arguments} --min-speakers 2").exit_code == 0
    expect chart() == on_target
  })
}

test "a row with too few speakers has no tally, and isn't compared in the summary" with scenarios {
  with_inputs(labeled_header + within_one_band.join(""), far_i_targets, () => {
    expect printed_with("--min-speakers 5") == summary_of(
      totals: "53 samples: 53 kept, 0 rejected",
      overlaps: no_pair,
      speakers: no_pair,
      min_speakers: 5,
    )

    expect rows_of("speakers_by_age.csv") == ["36-47mo,en,i,es,i,4,,,,"]
  })
}
