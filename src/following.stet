// Writes children.csv on all cores. It takes a few children at a time, since a corpus of many short
// sessions has millions of rows.
import cores
import ./ages { Visit }
import ./courses { Child }
import ./reports { Drafts }
import ./study { Settings }
import ./tables

const children_per_job = 32

fn lines_of(children: [Child], settings: Settings) -> List<u8> {
  var lines = List<u8>()
  for child in children {
    tables.add_child(edit lines, child.name, child.rows(settings), settings.vowel_cells)
  }

  lines
}

pub fn follow_children(sessions: [read Visit], settings: Settings, drafts: Drafts) {
  children = courses.children(sessions)
  drafts.add(:children, tables.children_header)
  _ = cores.fold(
    children.chunks(children_per_job).list(),
    :in_order,
    0,
    job => lines_of(job, settings),
    (edit _total, take lines) => drafts.add(:children, lines),
  )
}
