import sim
import ./input_columns { Columns }
import ./quick { Layout }
import ./rows
import ./targets { Targets }

// Each letter is a row of that speaker's, and a space is a row with no speaker.
fn batch_of(speakers: Str, layout: Layout) -> Gathered {
  text = speakers.char_list().map(speaker => "{speaker},36,en,i,400,2900\n").join("")
  corpus.read_batch(concat([text, List.filled(rows.window_size, u8(0))]), text.size, layout)
}

test "batches give the same stretches, in whatever order they arrive" (_seed: u8) {
  layout = Layout(
    Columns.of("speaker,age_months,language,vowel,f1,f2"),
    Targets.read("language,vowel,f1,f2\nen,i,300,2300"),
  )
  batches: List<Text> = ["aab", "b ", "", "bcd", "d"]
  var left = List.filled_by(batches.size, number => number)
  var stitcher = Stitcher(batches.size, max_lead: 0), found = List<Text>()
  while not left.is_empty() {
    number = left.remove(Sim.below(left.size))
    stitcher.add(Cut.of(batch_of(batches[number], layout), number, is_last: number == 4))
    while stitcher.next_work() is some(:study(stretch)) {
      whole = stretch.into_corpus()
      sessions = whole.sessions.map(session => session.speaker.repeat(session.size())).join(" ")
      found.push("{whole.first_line}+{whole.row_count}: {sessions}")
    }
  }

  expect found == ["2+2: aa", "4+5: bbb c", "9+2: dd"]
}
