// Scales that the lab gives, in a `scale` column.
import server/scenarios { read_file, write_file }
import ../main { printed_with, rows_of, with_inputs }
import ../reports
import ./fixtures {
  apart, far_i_targets, full_header, header, mixed_rows, scale_header, scaled, session,
}
import ./wording { listing, no_pair, one_pair_apart, scales_warning, summary_of }

const ana = session("ana,40", apart)

const ben = """
  ben,41,en,i,497,3318
  ben,41,en,i,553,3332
  ben,41,en,i,525,3514
  ben,41,es,i,504,3290
  ben,41,es,i,560,3304
  ben,41,es,i,532,3486

  """

// What's printed for two sessions in one band, with `--apart-below 0.2`.
fn twelve_kept(overlap: Str, speakers: Str, children: Str? = none) -> Text {
  summary_of(
    totals: "12 samples: 12 kept, 0 rejected",
    overlaps: listing("""
                       36-47mo
      en /i/ ~ es /i/  {overlap}
      """),
    speakers: listing("""
                       36-47mo
      en /i/ ~ es /i/  {speakers}
      """),
    children: children,
    apart_below: "0.2",
  )
}

fn all_reports() -> List<Text?> {
  _ = printed_with("")
  reports.Report.all.map(report => read_file("out/{report.file}"))
}

test "the lab's scale is used in place of the estimate" with scenarios {
  with_inputs(scale_header + scaled(ana, ["1.1"]) + scaled(ben, ["1.6"]), far_i_targets, () => {
    expect printed_with("--apart-below 0.2") == twelve_kept("0.38", "1/2")
    expect rows_of("sessions.csv") == ["ana,,40,6,0,1.1000,lab", "ben,,41,6,0,1.6000,lab"]
  })
}

test "each of a child's sessions has its own scale" with scenarios {
  rows = scaled(ana, ["1.45"]) + scaled(ben.replace("ben,41", "ana,46"), [" 12e-1 "])
  with_inputs(scale_header + rows, far_i_targets, () => {
    merged = listing("""
                       always apart  separated  merged  never apart  median age at separation
      en /i/ ~ es /i/  0             0          1       0            -
      """)

    expect printed_with("--apart-below 0.2") == twelve_kept("0.37", "0/1", children: merged)
  })
}

test "a file can hold measured and unmeasured children, with the column anywhere" with scenarios {
  rows = ana.replace("ana", `"1.7",ana`) + ben.replace("ben", ",ben")
  with_inputs("Scale,{header}{rows}", far_i_targets, () => {
    expect printed_with("--apart-below 0.2") == twelve_kept("0.38", "1/2")
    expect rows_of("sessions.csv") == ["ana,,40,6,0,1.7000,lab", "ben,,41,6,0,1.4289,estimate"]
  })
}

test "both languages get one of the lab's scales, if the rows differ or some give none"
    with scenarios {
  (cells, differ) =
    each(("1.2,1.2,1.2,1.6,1.6,1.6", true), (",,,,,1.2", false), ("3,1.1,,1.2,0.5,1.25", true))
  with_inputs(scale_header + scaled(ana, ["1.2"]), far_i_targets, () => {
    var expected = all_reports()
    if differ {
      warned = "0 rejected\n{scales_warning("1 session")}\n"
      expected = expected.map(
        text => text?.replace(",lab\n", ",lab_differs\n").replace("0 rejected\n", warned)
      )
    }

    write_file("in.csv", scale_header + scaled(ana, cells.split(',').list()))
    expect all_reports() == expected
  })
}

test "an empty cell, or one of spaces, gives no scale" with scenarios {
  with_inputs(scale_header + scaled(ana, [""]) + scaled(ben, ["  "]), far_i_targets, () => {
    expect printed_with("--apart-below 0.2") == twelve_kept("0.57", "1/2")
  })
}

test "a column of empty scales changes no report" with scenarios {
  rows = "{ana}{ben}cai,40,en,i,NA,3000\n{mixed_rows}"
  with_inputs(header + rows, far_i_targets, () => {
    without = all_reports()
    write_file("in.csv", scale_header + scaled(rows, ["", " ", `""`]))
    expect all_reports() == without
  })
}

test "a measured session is never too small to scale, but is too small to compare" with scenarios {
  rows = """
    cai,42,en,i,160,1400,0.5
    dev,42,en,i,900,4900,3
    eva,42,en,i,420,3500,1.3
    eva,42,es,i,500,3100,1.3
    fay,42,es,i,480,3000,
    fay,42,es,i,510,3150,
    """

  with_inputs(scale_header + rows, far_i_targets, () => {
    expect printed_with("--apart-below 0.2") == summary_of(
      totals: """
        6 samples: 4 kept, 2 rejected
          2 too_few_to_scale: its session has fewer plausible samples than the minimum
        """,
      overlaps: no_pair,
      speakers: no_pair,
      apart_below: "0.2",
    )
  })
}

test "measured samples are screened as any others, by their frequencies as written" with scenarios {
  rows = "{ana}ana,40,en,i,390,1700\nana,40,en,i,390,5001\nana,40,es,a,150,1900"
  with_inputs(scale_header + scaled(rows, ["1.3"]), far_i_targets, () => {
    expect printed_with("--apart-below 0.2") == summary_of(
      totals: """
        9 samples: 7 kept, 2 rejected
          1 f2_out_of_range: no vowel has such an F2
          1 stray: it's too far from the speaker's usual way of saying this vowel
        """,
      overlaps: one_pair_apart,
      speakers: one_pair_apart,
      apart_below: "0.2",
    )
  })
}

test "a bad scale rejects its sample, after a bad formant and before the screens" with scenarios {
  rows = scaled(ana, ["1.3"])
    + scaled(ben, ["NA", "0", "-1.4", "0.49", "3.01", `"1,4"`])
    + "ben,41,es,a,NA,2030,NA\nben,41,es,a,100,2030,9\n"
  with_inputs(scale_header + rows, far_i_targets, () => {
    expect printed_with("--apart-below 0.2") == summary_of(
      totals: """
        14 samples: 6 kept, 8 rejected
          1 bad_formant: F1 or F2 isn't a number
          7 bad_scale: its scale isn't a number from 0.5 to 3
        """,
      overlaps: one_pair_apart,
      speakers: one_pair_apart,
      apart_below: "0.2",
    )
  })
}

test "a session's only scale is used, even if its row is rejected" with scenarios {
  rejected = "ana,40,{each("en,i,NA,3000", "fr,y,400,3000", "en,i,90,3000", "en,i,390,900")},1.7\n"
  var rows = scaled(ana + ben, [""]).lines().map(row => "{row}\n")
  rows.insert(each(0, 3, 12), rejected)
  with_inputs(scale_header + rows.join(""), far_i_targets, () => {
    expect printed_with("").starts_with("13 samples: 12 kept, 1 rejected\n")
    expect rows_of("sessions.csv").map(row => row.split(',').list()[5..].join(","))
      == ["1.7000,lab", "1.4289,estimate"]
  })
}

test "an unreadable row's scale neither adds a session to the reports nor moves one"
    with scenarios {
  rows = scaled("cai,40,en,i,NA,3000\nben,41,en,i,NA,3000\n{ana}{ben}dee,40,en,i,90,3000", ["1.3"])
  with_inputs(scale_header + rows, far_i_targets, () => {
    _ = printed_with("")
    expect rows_of("sessions.csv")
      == ["ana,,40,6,0,1.3000,lab", "ben,,41,6,0,1.3000,lab", "dee,,40,0,1,1.3000,lab"]
  })
}

test "a scale counts across a month's end, but not from a row whose age conflicts" with scenarios {
  f1 = each("390", "NA")
  rows = scaled(session("ana,v1,40", apart), [""])
    + "ana,v1,41,en,i,{f1},3500,1.7\nana,v1,60,en,i,{f1},3500,1.1\n"
  with_inputs(full_header + rows, far_i_targets, () => {
    _ = printed_with("")
    expect rows_of("sessions.csv") == ["ana,v1,40,{6 + Int(f1 != "NA")},0,1.7000,lab"]
  })
}
