// Labels come from the input, and may hold anything.
import csv
import server/scenarios { run_command }
import ../main { chart, printed_with, rows_of, text_of, usual_arguments, with_inputs }
import ./fixtures { apart, far_i_targets, header, said, session, usual_u }

test "labels can't become markup or formulas" with scenarios {
  rows = "\"=1,2\",30,<b>,&,300,2300\n".repeat(3)
  with_inputs(header + rows, "language,vowel,f1,f2\n<b>,&,300,2300", () => {
    expect run_command(usual_arguments).exit_code == 0
    expect chart().contains("&lt;b&gt;</tspan>") and chart().contains(">&amp;</text>")
    expect rows_of("kept.csv")[0].starts_with("2,\"'=1,2\",")
  })
}

test "a label can't put a character that XML forbids in the chart" with scenarios {
  odd = each("\u{0}", "\u{b}", "\u{1b}", "\u{fffe}", "\u{ffff}")
  rows = "a,30,e{odd}n,i{odd}j,300,2300\n".repeat(3)
  with_inputs(header + rows, "language,vowel,f1,f2\ne{odd}n,i{odd}j,300,2300", () => {
    expect run_command(usual_arguments).exit_code == 0
    expect chart().contains("<polygon") and not chart().contains(odd)
  })
}

test "children go by their names' own bytes, and a name can't become a formula" with scenarios {
  sessions = ["é", "b", "=1", "\"a,b\"", "Z", "9"].map(name => session("{name},40", apart))
  with_inputs(header + sessions.join(""), far_i_targets, () => {
    _ = printed_with("")
    text = text_of("children.csv")
    expect csv.rows(text, ',').map(row => row[0]) == ["speaker", "9", "'=1", "Z", "a,b", "b", "é"]
  })
}

test "a row that needs quotes has the cells that it would have without them" with scenarios {
  rows = ["ana", `"a,b"`]
    .map(name => session("{name},40", apart) + said("{name},40,es,@", usual_u))
    .join("")
  adults = "language,vowel,f1,f2\nen,i,300,2700\nes,i,380,2400\nes,@,500,1500\n"
  with_inputs(header + rows, adults, () => {
    _ = printed_with("")
    expect rows_of("bilingual.csv") == [
      `ana,,40,en,i,3,es,i,3,0.016,0.926,0.0203,apart`,
      `ana,,40,en,i,3,es,"'@","4","0.000","0.995","0.0000","apart"`,
      `"a,b",,40,en,i,3,es,i,3,0.016,0.926,0.0203,apart`,
      `"a,b",,40,en,i,3,es,"'@","4","0.000","0.995","0.0000","apart"`,
    ]
    expect rows_of("children.csv") == [
      `"a,b",en,i,es,i,1,unknown,`,
      `"a,b","en","i","es","'@","1","unknown",""`,
      `ana,en,i,es,i,1,unknown,`,
      `"ana","en","i","es","'@","1","unknown",""`,
    ]
  })
}
