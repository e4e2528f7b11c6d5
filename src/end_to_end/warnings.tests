// The summary's warnings, and the `scale_from` column that one of them points to.
import csv
import random
import server/scenarios { read_file }
import ../main { printed_with, rows_of, run_piped, with_inputs }
import ./fixtures {
  full_header, i_and_u_targets, labeled_header, said, same_u, scaled, session, usual_i, usual_u,
}
import ./wording { listing, no_pair, one_pair_apart, scales_warning, split_warning, summary_of }

fn warnings() -> List<Text> {
  printed_with("").lines().filter(line => line.starts_with("Warning")).map(line => copy line)
}

test "a session label for each language is warned of" with scenarios {
  rows = labeled_header + said("ana,v1_en,40,en,u", usual_u) + said("ana,v1_es,40,es,u", usual_u)
  with_inputs(same_u, i_and_u_targets, () => {
    _ = printed_with("")
    result = run_piped(rows)
    expect result.exit_code == 0 and read_file("out/summary.txt") == result.stdout
    expect result.stdout == summary_of(
      totals: """
        8 samples: 8 kept, 0 rejected
        {split_warning("1 speaker")}
        """,
      overlaps: one_pair_apart,
      speakers: no_pair,
    )
  })
}

test "a speaker is warned of once, if two sessions at an age each kept a different language" (
  seed: u32,
) with scenarios {
  var rng = random.new(seed), rows = ""
  for label in 0..12 {
    labels = "s{rng.below(3)},{label},{["40.1", "40.9", "41", "400"][rng.below(4)]}"
    for vowel in ["en,i", "en,u", "es,i"] {
      // These are too few to scale alone, enough, out of range, and all strays.
      kinds: List<List<Text>> = [usual_u[..2], usual_u, ["90,1300"], ["300,600", "300,4000"]]
      if rng.below(3) > 0 { rows.add(said("{labels},{vowel}", kinds[rng.below(4)])) }
    }
  }

  with_inputs(labeled_header + rows, i_and_u_targets, () => {
    found = warnings()
    kept = csv.rows(rows_of("kept.csv").join("\n"), ',')
    alone = kept.filter(a => kept.all(b => a[2] != b[2] or a[4] == b[4]))
    split = alone.filter(a => alone.any(b => a[1] == b[1] and a[3] == b[3] and a[4] != b[4]))
    count = Set.of(split.map(row => row[1])).size
    expect found
      == if count == 0 { [] } else { [split_warning(count.with_noun("speaker", "speakers"))] }
  })
}

test "a session whose rows give different scales is warned of, and marked" with scenarios {
  rows = "ana,v1,40,en,i,372,3120,1.2\n".repeat(3)
    + "ana,v1,40,es,i,525,3780,1.5\n".repeat(3)
    + scaled(said("ben,v1,52,en,i", usual_i), ["1.3"])
    + scaled(said("ben,v1,52,es,i", usual_i), ["1.30", "1.30", "1.30", ""])
    + "ben,v1,52,es,i,410,3250,NA\nben,v1,60,es,i,410,3250,1.1\n"
    + scaled(session("cai,v1,52", usual_i, usual_i), [""])
  with_inputs(full_header + rows, i_and_u_targets, () => {
    expect printed_with("")
      == summary_of(
        totals: """
          24 samples: 22 kept, 2 rejected
            1 bad_scale: its scale isn't a number from 0.5 to 3
            1 conflicting_age: its age is over a month from its session's
          {scales_warning("1 session")}
          """,
        overlaps: listing("""
                           36-47mo  48-59mo
          en /i/ ~ es /i/  0.00     1.00
          """),
        speakers: listing("""
                           36-47mo  48-59mo
          en /i/ ~ es /i/  1/1      0/2
          """),
      )

    expect read_file("out/sessions.csv") == """
      speaker,session,age_months,kept,screened_out,scale,scale_from
      ana,v1,40,6,0,1.2000,lab_differs
      ben,v1,52,8,0,1.3000,lab
      cai,v1,52,8,0,1.2670,estimate

      """
  })
}

test "scale_from says what the scales that count were, and the warning counts its rows" (seed: u32)
    with scenarios {
  var rng = random.new(seed), rows = List<Text>(), expected = List<Text>()
  for name in 0..6 {
    var given = Set<Int>()
    plausible = [0, 2, 3][rng.below(3)]
    rows.grow_by(plausible, "{name},v,40,en,i,400,3300,\n")
    for _ in 0..rng.below(5) {
      (value, cell) =
        [(0, "2.9"), (0, "2.90"), (0, "29e-1"), (0, "2.9000000000"), (1, "2.900001")][rng.below(5)]
      age = [40, 40, 41, 60][rng.below(4)]
      rows.push("{name},v,{age},{["en,i,NA", "fr,y,400"][rng.below(2)]},3300,{cell}\n")
      if age < 60 { given.add(value) }
    }

    rows.grow_by(rng.below(2), "{name},v,40,en,i,400,3300,3.1\n")
    if plausible == 0 { continue }  // It isn't listed.
    expected.push(match given.size {
      0 => if plausible < 3 { "" } else { "estimate" }
      1 => "lab"
      else => "lab_differs"
    })
  }

  if rng.below(2) == 0 { rng.shuffle(edit rows) }
  with_inputs(full_header + rows.join(""), i_and_u_targets, () => {
    count = expected.count(word => word == "lab_differs")
    expect warnings()
      == if count == 0 { [] } else { [scales_warning(count.with_noun("session", "sessions"))] }
    expect rows_of("sessions.csv").sorted().map(row => copy row.split(',').list()[6]) == expected
  })
}

test "both warnings come in order, under the reasons" with scenarios {
  unmeasured = ["ana,v40_en,40,en", "ana,v40_es,40,es", "ana,v52_en,52,en", "ana,v52_es,52,es"]
  rows = unmeasured.map(labels => scaled(said("{labels},u", usual_u), [""])).join("")
    + scaled(said("ben,v41_en,41,en,u", usual_u) + said("ben,v41_es,41,es,u", usual_u), ["1.3"])
    + "ben,v41_en,41,es,u,100,1300,1.4\n"
    + scaled(said("cai,a,40.9,en,u", usual_u) + said("cai,b,41,es,u", usual_u), [""])
    + scaled(said("dee,a,40,en,u", usual_u), ["1.3"])
    + "dee,a,40,es,u,450,1300,1.3\ndee,a,40,es,u,NA,NA,2.9\n"
    + scaled(said("dee,b,40,es,u", usual_u), ["1.3"])
    + scaled(said("eva,a,40,en,u", usual_u) + said("eva,b,40,es,u", usual_u[..2]), [""])
  with_inputs(full_header + rows, i_and_u_targets, () => {
    expect printed_with("") == summary_of(
      totals: """
        49 samples: 45 kept, 4 rejected
          1 bad_formant: F1 or F2 isn't a number
          1 f1_out_of_range: no vowel has such an F1
          2 too_few_to_scale: its session has fewer plausible samples than the minimum
        {split_warning("2 speakers")}
        {scales_warning("2 sessions")}
        """,
      overlaps: listing("""
                         36-47mo  48-59mo
        en /u/ ~ es /u/  0.52     0.00
        """),
      speakers: no_pair,
    )
  })
}

test "a warning's count is written as the total of samples is" with scenarios {
  rows = List.filled_by(
    1000,
    name => "{name},a,40,en,u,450,1300,1.2\n{name},b,40,es,u,450,1300,1.2\n{name},b,40,es,u,450,1300,1.3\n",
  )
  with_inputs(full_header + rows.join(""), i_and_u_targets, () => {
    expect warnings() == [split_warning("1,000 speakers"), scales_warning("1,000 sessions")]
  })
}
