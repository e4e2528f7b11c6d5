// Each speaker's verdict on a pair of vowels, and how a band counts those.
import server/scenarios { read_file, run_command }
import ../main { printed_with, rows_of, usual_arguments, with_inputs }
import ./fixtures {
  apart, far_i_targets, header, labeled_header, lower_i, near_i_targets, opposite_children,
  overlapping, said, session, usual_i, within_one_band,
}
import ./wording { listing, summary_of }

test "children who separate two vowels in opposite ways both keep them apart" with scenarios {
  merged = "cy,30,en,i,290,2250\ncy,30,es,i,290,2250\n".repeat(3)
  quiet = "di,40,en,i,290,2250\ndi,40,es,i,290,2250\n".repeat(2)
  with_inputs(header + "{opposite_children}{merged}{quiet}", near_i_targets, () => {
    printed = run_command("{usual_arguments} --apart-below 0.1").stdout
    rows = printed.lines().filter(line => line.contains("~")).map(line => line.words().list())
    expect rows.size == 2 and rows[0][6] == "-"
    expect rows[1].join(" ") == "en /i/ ~ es /i/ 2/3 -"
    expect rows_of("bilingual.csv") == [
      "ana,,30,en,i,3,es,i,3,0.000,1.000,0.0000,apart",
      "ben,,30,en,i,3,es,i,3,0.000,1.000,0.0000,apart",
      "cy,,30,en,i,3,es,i,3,1.000,0.000,1.0000,overlapping",
    ]
  })
}

const three_children = header + """
  ana,40,en,i,364,3445
  ana,40,en,i,416,3458
  ana,40,en,i,390,3627
  ana,40,es,i,468,3055
  ana,40,es,i,520,3068
  ana,40,es,i,494,3237
  ana,40,es,a,1014,1885
  ana,40,es,a,1066,1898
  ana,40,es,a,1040,2067
  ben,41,en,i,497,3318
  ben,41,en,i,553,3332
  ben,41,en,i,525,3514
  ben,41,es,i,504,3290
  ben,41,es,i,560,3304
  ben,41,es,i,532,3486
  ben,41,es,a,1092,2030
  ben,41,es,a,1148,2044
  ben,41,es,a,1120,2226
  cai,42,en,i,384,2976
  cai,42,en,i,432,2988
  cai,42,en,i,408,3144
  cai,42,es,i,432,2820
  cai,42,es,i,480,2832
  cai,42,es,i,456,2988
  cai,42,es,a,936,1740
  cai,42,es,a,984,1752
  cai,42,es,a,960,1908
  """

test "a speaker is apart only if p is below the significance" with scenarios {
  expected = summary_of(
    totals: "27 samples: 27 kept, 0 rejected",
    overlaps: listing(
      """
                         36-47mo
        en /i/ ~ es /i/  0.58
        """,
      unlisted: "2 pairs",
    ),
    speakers: listing(
      """
                         36-47mo
        en /i/ ~ es /i/  1/3 (1 unclear)
        """,
      unlisted: "1 pair",
    ),
  )

  with_inputs(three_children, far_i_targets, () => {
    expect printed_with("") == expected
    expect printed_with("--significance 0.3")
      == expected.replace("1/3 (1 unclear)", "2/3").replace("0.05", "0.3")
  })
}

test "a speaker counts once in a band, by their last clear verdict" with scenarios {
  columns = "age,language_a,vowel_a,language_b,vowel_b,speakers,apart,overlapping,unclear"
  with_inputs(labeled_header + within_one_band.join(""), far_i_targets, () => {
    expect printed_with("--min-speakers 4").contains("  1/4 (1 unclear)\n")
    expect read_file("out/speakers_by_age.csv")
      == "{columns},median_overlap\n36-47mo,en,i,es,i,4,1,2,1,0.692\n"
  })
}

test "a talkative child counts no more than any other" with scenarios {
  quiet = List.filled_by(19, child => session("child{child},40", apart)).join("")
  talkative = List.filled_by(12, month => session("tal,{36 + month}", overlapping).repeat(50))
  with_inputs(header + quiet + talkative.join(""), far_i_targets, () => {
    expect printed_with("").contains("  19/20\n")
    expect rows_of("speakers_by_age.csv") == ["36-47mo,en,i,es,i,20,19,1,0,0.016"]
  })
}

test "three languages are compared in pairs, in a file that lists them in turn" with scenarios {
  (mei, ben) = (`"Li, Mei",v1,40`, "ben,v1,41")
  rows = said("{mei},en,i", usual_i)
    + said("{ben},en,i", usual_i)
    + said("{mei},es,i", lower_i)
    + said("{ben},es,i", usual_i)
    + said("{mei},zh,i", usual_i)
    + said("{ben},zh,i", usual_i[..2])
  adults = "language,vowel,f1,f2\nen,i,310,2600\nes,i,350,2520\nzh,i,300,2700\n"
  with_inputs(labeled_header + rows, adults, () => {
    expect printed_with("") == summary_of(
      totals: "22 samples: 22 kept, 0 rejected",
      overlaps: listing(
        """
                           36-47mo
          en /i/ ~ zh /i/  0.99
          """,
        unlisted: "2 pairs",
      ),
      speakers: listing(
        """
                           36-47mo
          en /i/ ~ es /i/  1/2
          en /i/ ~ zh /i/  0/1
          """,
        unlisted: "1 pair",
      ),
    )
  })
}
