// Writes children.csv on all cores. It takes a few children at a time, since a corpus of many short
// sessions has millions of rows.
import cores
import ./courses { Child, Cohort, Row }
import ./reports { Drafts }
import ./study { Settings }
import ./tables
import ./visits { Visit }

const children_per_job = 32

// Some children's rows, and their lines of children.csv.
data Followed { rows: List<List<Row>>, lines: List<u8> }

fn Followed.of(children: [Child], settings: Settings) -> Followed {
  rows = children.map(child => child.rows(settings))
  var lines = List<u8>()
  for i, child in children {
    tables.add_child(edit lines, child.name, rows[i], settings.vowel_labels)
  }

  Followed { rows, lines }
}

pub fn follow_children(visits: [read Visit], settings: Settings, drafts: Drafts) -> Cohort {
  children = courses.children(visits)
  cores.fold(
    children.chunks(children_per_job).list(),
    :in_order,
    Cohort(),
    job => Followed.of(job, settings),
    (edit cohort, take followed) => {
      drafts.add(:children, followed.lines)
      for rows in followed.rows { cohort.add_child(rows) }
    },
  )
}
