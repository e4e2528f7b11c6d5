// Each child's course over time, in children.csv and in the summary.
import server/scenarios { read_file }
import ../main { printed_with, rows_of, with_inputs }
import ./fixtures {
  apart, far_i_targets, header, i_and_u_targets, labeled_header, lower_i, overlapping, session,
  unclear, usual_i,
}
import ./wording { listing, summary_of }

const over_the_years: List<Text> = [
  session("ana,30", apart),
  session("ana,42", overlapping),
  session("ana,50", apart),
  session("ana,62", apart),
  session("ben,31", overlapping),
  session("ben,39", unclear),
  session("ben,45", apart),
  session("cai,40", apart),
  session("cai,52", overlapping),
  session("dee,41", overlapping),
  session("dee,53", overlapping),
  session("eli,44", apart),
  session("eli,55", apart),
  session("fay,43", apart),
  session("mum,400", apart),
  session("mum,412", apart),
]

test "each child has a course, whatever the fewest speakers" with scenarios {
  fewest = each(1, 99)
  with_inputs(header + over_the_years.join(""), far_i_targets, () => {
    _ = printed_with("--min-speakers {fewest}")
    expect read_file("out/children.csv") == """
      speaker,language_a,vowel_a,language_b,vowel_b,sessions,course,separated_at_months
      ana,en,i,es,i,4,separated,50
      ben,en,i,es,i,3,separated,45
      cai,en,i,es,i,2,merged,
      dee,en,i,es,i,2,never_apart,
      eli,en,i,es,i,2,always_apart,
      fay,en,i,es,i,1,unknown,

      """
  })
}

test "a child is followed until they turn 18" with scenarios {
  sessions = [
    session("a,214", overlapping),
    session("a,215.9", apart),
    session("a,216", overlapping),
  ]
  with_inputs(header + sessions.join(""), far_i_targets, () => {
    _ = printed_with("")
    expect rows_of("children.csv") == ["a,en,i,es,i,2,separated,215"]
  })
}

test "the summary counts each pair's courses" with scenarios {
  with_inputs(header + over_the_years.join(""), far_i_targets, () => {
    expect printed_with("")
      == summary_of(
        totals: "96 samples: 96 kept, 0 rejected",
        overlaps: listing("""
                           24-35mo  36-47mo  48-59mo  60-71mo  adult
          en /i/ ~ es /i/  0.57     0.46     0.56     0.02     0.01
          """),
        speakers: listing("""
                           24-35mo  36-47mo  48-59mo  60-71mo  adult
          en /i/ ~ es /i/  1/2      4/6      2/4      1/1      1/1
          """),
        children: listing("""
                           always apart  separated  merged  never apart  median age at separation
          en /i/ ~ es /i/  1             2          1       1            47.5mo
          """),
      )
  })
}

test "a median age needs enough children who separated, and a row enough courses" with scenarios {
  with_inputs(header + over_the_years.join(""), far_i_targets, () => {
    expect printed_with("--min-speakers 4") == summary_of(
      totals: "96 samples: 96 kept, 0 rejected",
      overlaps: listing("""
                         24-35mo  36-47mo  48-59mo  60-71mo  adult
        en /i/ ~ es /i/  -        0.46     0.56     -        -
        """),
      speakers: listing("""
                         24-35mo  36-47mo  48-59mo  60-71mo  adult
        en /i/ ~ es /i/  -        4/6      2/4      -        -
        """),
      children: listing("""
                         always apart  separated  merged  never apart  median age at separation
        en /i/ ~ es /i/  1             2          1       1            -
        """),
      min_speakers: 4,
    )

    expect printed_with("--min-speakers 2").contains("47.5mo")
    expect printed_with("--min-speakers 5").contains("over time")
    expect not printed_with("--min-speakers 6").contains("over time")
  })
}

test "a pair that's always apart is only counted, if it has enough known courses" with scenarios {
  sessions = ["ana,30", "ana,40", "ben,30", "ben,40", "cai,30"].map(each => session(each, apart))
  spanish_a = "ana,30,es,a,1040,1950\nana,40,es,a,1040,1950\n".repeat(3)
  (fewest, count) = each((1, "2 pairs"), (2, "1 pair"))
  with_inputs(header + sessions.join("") + spanish_a, far_i_targets, () => {
    expect printed_with("--min-speakers {fewest}")
      .contains("over time\nApart wherever compared, and not listed: {count}\n\n")
  })
}

test "the last band of children ends at 18, however wide the bands are" with scenarios {
  rows = session("ana,a,99.9", usual_i, usual_i)
    + session("ana,b,100", usual_i, usual_i)
    + session("ana,c,215.9", usual_i, lower_i)
    + session("ana,d,216", usual_i, usual_i)
  with_inputs(labeled_header + rows, i_and_u_targets, () => {
    expect printed_with("--band-months 100")
      == summary_of(
        totals: "32 samples: 32 kept, 0 rejected",
        overlaps: listing("""
                           0-99mo  100-199mo  200-215mo  adult
          en /i/ ~ es /i/  1.00    1.00       0.00       1.00
          """),
        speakers: listing("""
                           0-99mo  100-199mo  200-215mo  adult
          en /i/ ~ es /i/  0/1     0/1        1/1        0/1
          """),
        children: listing("""
                           always apart  separated  merged  never apart  median age at separation
          en /i/ ~ es /i/  0             1          0       0            215.0mo
          """),
      )
  })
}
