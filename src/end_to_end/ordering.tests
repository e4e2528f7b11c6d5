// A speaker's sessions go by age, whatever their labels or the order of the rows.
import random
import server/scenarios { write_file }
import ../main { printed_with, rows_of, with_inputs }
import ./fixtures {
  far_i_targets, full_header, i_and_u_targets, labeled_header, lower_i, session, usual_i,
  within_one_band,
}
import ./wording { listing, one_pair_apart, summary_of }

test "the order of sessions changes no verdict, count or course" with scenarios {
  var sessions = within_one_band, rng = random.new(each(0..8))
  with_inputs(labeled_header + within_one_band.join(""), far_i_targets, () => {
    expect printed_with("")
      == summary_of(
        totals: "53 samples: 53 kept, 0 rejected",
        overlaps: listing("""
                           36-47mo
          en /i/ ~ es /i/  0.57
          """),
        speakers: listing("""
                           36-47mo
          en /i/ ~ es /i/  1/4 (1 unclear)
          """),
        children: listing("""
                           always apart  separated  merged  never apart  median age at separation
          en /i/ ~ es /i/  0             1          1       0            42.0mo
          """),
      )

    files = ["summary.txt", "speakers_by_age.csv", "children.csv", "overlap.csv"]
    before = (files.map(rows_of), rows_of("bilingual.csv").sorted())
    rng.shuffle(edit sessions)
    write_file("in.csv", labeled_header + sessions.join(""))
    _ = printed_with("")
    expect (files.map(rows_of), rows_of("bilingual.csv").sorted()) == before
  })
}

// What's printed if every child separated the two /i/s within one band.
fn all_separated(totals: Str, children: Int, age: Str) -> Text {
  summary_of(
    totals: totals,
    overlaps: one_pair_apart,
    speakers: one_pair_apart,
    children: listing("""
                       always apart  separated  merged  never apart  median age at separation
      en /i/ ~ es /i/  0             {children}          0       0            {age}
      """),
  )
}

test "two visits in a month are followed by their exact ages" with scenarios {
  rows = session("ana,pre,40.1", usual_i, usual_i) + session("ana,post,40.9", usual_i, lower_i)
  with_inputs(labeled_header + rows, i_and_u_targets, () => {
    expect printed_with("") == all_separated("16 samples: 16 kept, 0 rejected", 1, "40.0mo")
    expect rows_of("children.csv") == ["ana,en,i,es,i,2,separated,40"]
  })
}

test "an exact age is the lowest readable one in the month, and a tie goes by label"
    with scenarios {
  rows = session("ben,b,40.5", usual_i, lower_i)
    + session("ben,a,40.50", usual_i, usual_i)
    + session("cai,v10,42.5", usual_i, lower_i)
    + session("cai,v9,42.8", usual_i, usual_i).replace("42.8,es,i,410", "42.25,es,i,410")
    + session("dee,pre,45.2", usual_i, usual_i)
    + session("dee,post,45.6", usual_i, lower_i)
    + "dee,post,44.9,en,i,405,3320\ndee,post,45.1,en,i,NA,NA\n"
  with_inputs(labeled_header + rows, i_and_u_targets, () => {
    totals = "50 samples: 49 kept, 1 rejected\n  1 bad_formant: F1 or F2 isn't a number"
    expect printed_with("") == all_separated(totals, 3, "42.0mo")
  })
}

test "no label, order of rows or stray age has a child followed against their exact ages" (
  seed: u32,
) with scenarios {
  var rng = random.new(seed), labels = ["a", "b", "v10", "v9"], rows = List<Text>()
  rng.shuffle(edit labels)
  (turn, ends_apart) = (1 + rng.below(3), rng.below(2) == 0)
  for i, age in ["40", "40.000000001", "40.25", "4.09e1"] {
    name = "ana,{labels[i]}"
    spanish = if (i >= turn) == ends_apart { lower_i } else { usual_i }
    var own = session("{name},AGE", usual_i, spanish).lines().map(row => "{row},1.3\n")
    rng.shuffle(edit own)
    rows.append(own[1..].map(row => row.replace("AGE", "40.9{rng.below(10)}")))

    // One row gives the exact age, and that may be a row that's screened out.
    rows.push(
      if rng.below(2) == 0 { own[0].replace("AGE", age) } else { "{name},{age},en,i,90,3300,\n" }
    )

    // These are in another month, or can't be read.
    for cells in [
      "39.5,en,u,90,1300,", "41,en,u,90,1300,", "30,en,u,90,1300,", "40,en,i,NA,3300,1.3",
      "40,fr,y,400,3300,1.3", "40,en,i,400,3300,NA",
    ] {
      if rng.below(3) == 0 { rows.push("{name},{cells}\n".repeat(2)) }
    }
  }

  rng.shuffle(edit rows)
  with_inputs(full_header + rows.join(""), i_and_u_targets, () => {
    _ = printed_with("")
    (course, counts) = if ends_apart { ("separated,40", "1,0,0") } else { ("merged,", "0,1,0") }
    expect rows_of("children.csv") == ["ana,en,i,es,i,4,{course}"]
    expect rows_of("speakers_by_age.csv")[0].starts_with("36-47mo,en,i,es,i,1,{counts},")
  })
}
