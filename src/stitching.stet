// Puts parsed batches back in order, and hands out sessions as soon as they seem complete, which is
// when another session's rows follow.
import ./corpus { Corpus, Gathered, line_after_header, names_in }
import ./sessions { Name, SessionKey }

// A session's rows aren't all together, so it can't be normalized until the whole file is read.
pub data Scattered {}

// A batch, cut where its last session starts. The file's last batch is all head.
pub type Cut { number: Size, head: Gathered, tail: Gathered, is_last: Bool }
  claim not @is_last or @tail.row_count == 0

spec fn Cut.row_count(self) -> Int { @head.row_count + @tail.row_count }
spec fn Cut.names(self) -> [Name?] { @head.names + @tail.names }

pub fn Cut.of(take batch: Gathered, number: Size, is_last: Bool) -> Cut {
  claim if succeeds {
    result.row_count() == (old batch).row_count and result.names() == (old batch).names
  }

  tail = if is_last { Gathered() } else { batch.split_off_last_session() else fail Scattered {} }
  Cut { number, head: batch, tail, is_last }
}

// Whole sessions that follow one another. Stretches are numbered in the file's order.
pub type Stretch { pub readonly number: Size, first_line: Size, parts: List<Gathered> }

spec fn Stretch.end_line(self) -> Int { @first_line + @parts.sum(each => each.row_count) }

pub fn Stretch.into_corpus(take self) -> Corpus {
  claim result.first_line == old @first_line,
    result.first_line + result.row_count == (old self).end_line()
  claim result.names == names_in(old @parts)

  Corpus.of(take @parts, @first_line)
}

// They're numbered from 0, and each starts on the line after the one before it ends.
spec fn follow_on(stretches: [Stretch]) -> Bool {
  every i, stretch in stretches {
    stretch.number == i
      and stretch.first_line == if i == 0 { line_after_header } else { stretches[i - 1].end_line() }
  }
}

pub type Stitcher {
  batch_count: Size,
  // How far parsing may run ahead of a batch that's slow.
  max_lead: Size,
  started: Size = 0,
  // The number of batches that have been put in order, and those that have come before their turn.
  stitched: Size = 0,
  early: Map<Size, Cut> = Map(),
  // The last rows so far, which name one session at most.
  open: Stretch = Stretch { number: 0, first_line: line_after_header, parts: [] },
  open_session: SessionKey? = none,
  ready: Deque<Stretch> = Deque(),
  // The rows of all the batches that have been added.
  row_count: Int = 0,
  // The batches that have been put in order, and all the stretches that have been closed.
  cuts: ProofOnly<List<Cut>> = proof_only([]),
  closed: ProofOnly<List<Stretch>> = proof_only([]),
}
  // The stretches have the batches' rows, in order, and number them as the file does.
  claim @closed.flat_map(each => names_in(each.parts)) + names_in(@open.parts)
    == @cuts.flat_map(cut => cut.names())
  claim @cuts.size == @stitched, every i, cut in @cuts { cut.number == i }
  claim follow_on(@closed + [@open])
  claim @open.end_line() + @early.values().sum(cut => cut.row_count())
    == line_after_header + @row_count
  claim are_last_of(@ready.items(), @closed)
  claim are_waiting(@early, @stitched, @batch_count), not @early.has(@stitched)
  // The last batch leaves no row behind.
  claim @stitched < @batch_count or @open.parts.is_empty()

spec fn are_last_of(ready: [Stretch], closed: [Stretch]) -> Bool {
  ready.size <= closed.size and identical(ready, closed[closed.size - ready.size..])
}

spec fn are_waiting(early: Map<Size, Cut>, stitched: Size, batch_count: Size) -> Bool {
  every number, cut in early {
    stitched <= number < batch_count
      and cut.number == number
      and cut.is_last == (number + 1 == batch_count)
  }
}

spec fn Stitcher.handed_out(self) -> Int { @closed.size - @ready.size }

pub fn Stitcher.new(batch_count: Size, max_lead: Size) -> Stitcher {
  Stitcher { batch_count, max_lead }
}

// Returns the number of rows that the batches had.
pub fn Stitcher.finish(self) -> Int {
  claim @stitched == @batch_count, result == @row_count

  if @stitched != @batch_count { panic("every batch has been added") }
  @row_count
}

pub type Work = study(Stretch) | parse(Size) | done

// Returns none if the caller has to wait for another core's batch. A core that adds a batch asks
// again, so nothing is left over when the others are told that they're done.
pub fn Stitcher.next_work(edit self) -> Work? {
  // Each stretch is handed out once, in order.
  claim identical(@closed, old @closed)
  claim if result is some(:study(stretch)) {
    identical(@closed.get((old self).handed_out()), some(stretch))
      and @handed_out() == (old self).handed_out() + 1
  } else {
    (old @ready).is_empty() and @ready.is_empty()
  }

  if @ready.pop_front() is some(stretch) { return :study(stretch) }
  if @started == @batch_count { return :done }
  if @started - @stitched >= @max_lead { return none }
  @started += 1
  :parse(@started - 1)
}

pub fn Stitcher.add(edit self, take batch: Cut) {
  require @stitched <= batch.number < @batch_count, not @early.has(batch.number)
  require batch.is_last == (batch.number + 1 == @batch_count)

  claim @row_count == old @row_count + (old batch).row_count()
  claim @handed_out() == (old self).handed_out()

  @row_count += batch.head.row_count + batch.tail.row_count
  number = batch.number
  @early[number] = batch
  while @early.swap_remove(@stitched) is some(cut) {
    invariant @closed.flat_map(each => names_in(each.parts)) + names_in(@open.parts)
      == @cuts.flat_map(each => each.names())
    invariant @cuts.size == @stitched, every i, each in @cuts { each.number == i }
    invariant follow_on(@closed + [@open])
    invariant @open.end_line() + @early.values().sum(each => each.row_count())
      == line_after_header + @row_count
    invariant are_last_of(@ready.items(), @closed), are_waiting(@early, @stitched, @batch_count)
    invariant @stitched < @batch_count or @open.parts.is_empty()
    invariant @closed.size - @ready.size == (old self).handed_out()

    @cuts = proof_only(@cuts + [cut])
    Cut { head, tail, is_last, .. } = take cut
    @stitched += 1
    session = tail.last_session()
    is_new_session =
      session is not none and (session != @open_session or head.last_session() is not none)
    if head.row_count > 0 { @open.parts.push(head) }
    if is_last or is_new_session {
      first_line = @open.first_line + @open.parts.sum(part => part.row_count)
      @closed = proof_only(@closed + [@open])
      @ready.push_back(replace(edit @open, Stretch {
        number: @open.number + 1,
        first_line,
        parts: [],
      }))

      @open_session = session
    }

    if tail.row_count > 0 { @open.parts.push(tail) }
  }
}
