// Puts parsed batches back in order, and hands out sessions as soon as they seem complete, which is
// when another session's rows follow.
import ./corpus { Corpus, Gathered, SessionKey }

// A session's rows aren't all together, so it can't be normalized until the whole file is read.
pub data Scattered {}

// A batch, cut where its last session starts. The file's last batch is all head.
pub type Cut { head: Gathered, tail: Gathered, is_last: Bool }

pub fn Cut.of(take batch: Gathered, is_last: Bool) -> Cut {
  tail = if is_last { Gathered() } else { batch.split_off_last_session() else fail Scattered {} }
  Cut { head: batch, tail, is_last }
}

// Whole sessions that follow one another. Stretches are numbered in the file's order.
pub type Stretch { pub readonly number: Size, first_line: Size, parts: List<Gathered> }

pub fn Stretch.into_corpus(take self) -> Corpus { Corpus.of(take @parts, @first_line) }

pub type Stitcher {
  batch_count: Size,
  // How far parsing may run ahead of a batch that's slow.
  max_lead: Size,
  started: Size = 0,
  // The number of batches that have been put in order, and those that have come before their turn.
  stitched: Size = 0,
  early: Map<Size, Cut> = Map(),
  // The last rows so far, which name one session at most.
  open: Stretch = Stretch { number: 0, first_line: corpus.line_after_header, parts: [] },
  open_session: SessionKey? = none,
  ready: Deque<Stretch> = Deque(),
}

pub fn Stitcher.new(batch_count: Size, max_lead: Size) -> Stitcher {
  Stitcher { batch_count, max_lead }
}

pub type Work = study(Stretch) | parse(Size) | done

// Returns none if the caller has to wait for another core's batch. A core that adds a batch asks
// again, so nothing is left over when the others are told that they're done.
pub fn Stitcher.next_work(edit self) -> Work? {
  if @ready.pop_front() is some(stretch) { return :study(stretch) }
  if @started == @batch_count { return :done }
  if @started - @stitched >= @max_lead { return none }
  @started += 1
  :parse(@started - 1)
}

pub fn Stitcher.add(edit self, number: Size, take batch: Cut) {
  @early[number] = batch
  while @early.swap_remove(@stitched) is some(cut) {
    Cut { head, tail, is_last } = take cut
    @stitched += 1
    session = tail.last_session()
    is_new_session =
      session is not none and (session != @open_session or head.last_session() is not none)
    if head.row_count > 0 { @open.parts.push(head) }
    if is_last or is_new_session {
      first_line = @open.first_line + @open.parts.sum(part => part.row_count)
      @ready.push_back(replace(edit @open, Stretch {
        number: @open.number + 1,
        first_line,
        parts: [],
      }))

      @open_session = session
    }

    if tail.row_count > 0 { @open.parts.push(tail) }
  }
}
