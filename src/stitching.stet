// Puts parsed batches back in order, and hands out sessions as soon as they seem complete, which is
// when another session's rows follow. No core waits for another: whichever fills the last gap takes
// all that has become ready.
import ./corpus { Corpus, Gathered, SessionKey }

// A session's rows aren't all together, so it can't be normalized until the whole file is read.
pub data Scattered {}

// A batch, cut where its last session starts. The file's last batch is all head.
pub type Cut { head: Gathered, tail: Gathered, is_last: Bool }

pub fn Cut.of(take batch: Gathered, is_last: Bool) -> Cut {
  tail = if is_last { Gathered() } else { batch.split_off_last_session() else fail Scattered {} }
  Cut { head: batch, tail, is_last }
}

// Rows that follow one another.
pub type Stretch { first_line: Size, parts: List<Gathered> }

pub fn Stretch.into_corpus(take self) -> Corpus { Corpus.of(take @parts, @first_line) }

pub type Stitcher {
  // The batches that have come before their turn, and whose turn it is.
  early: Map<Size, Cut> = Map(),
  next: Size = 0,
  // The rows that haven't been handed out, which name one session at most.
  open: List<Gathered> = [],
  open_session: SessionKey? = none,
  first_line: Size = corpus.line_after_header,
}

pub fn Stitcher.new() -> Stitcher { Stitcher {} }

// Batches may be added in any order. Taken in order of their numbers, the results are the file.
pub fn Stitcher.add(edit self, number: Size, take batch: Cut) -> Stretch {
  @early[number] = batch
  var ready = List<Gathered>()
  while @early.swap_remove(@next) is some(cut) {
    Cut { head, tail, is_last } = take cut
    @next += 1
    session = tail.last_session()
    is_new_session =
      session is not none and (session != @open_session or head.last_session() is not none)
    @open.push(head)
    if is_last or is_new_session {
      ready.append(@open.take())
      @open_session = session
    }

    @open.push(tail)
  }

  first_line = @first_line
  @first_line += ready.sum(part => part.row_count)
  Stretch { first_line, parts: ready }
}
