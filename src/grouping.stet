// Sorts a session's samples by their slots, so that vector code can take a vowel at a time.
import ./kernels { lanes }
import ./samples { Run, Samples, times_in }

part proofs/grouping

// The place of one slot's samples in a `Grouped`.
pub data Span { start: Size, count: Size }

pub fn Span.end(self) -> Size { @start + @count }

pub fn Span.padded_end(self) -> Size {
  claim result == @limit()

  @start + @count.round_up(lanes)
}

pub spec fn Span.limit(self) -> Int {
  claim @start + @count <= result < @start + @count + lanes

  @start + (@count + lanes - 1) / lanes * lanes
}

// How often a row is among the `count` places from `start` on.
pub spec fn times_at(rows: [Size], start: Int, count: Int, row: Int) -> Int {
  if 0 <= start <= start + count <= rows.size {
    rows[start..start + count].count(each => each == row)
  } else {
    0
  }
}

// A session's samples, with a span for each slot. Infinities pad each span to whole vectors.
pub data Grouped { spans: List<Span>, rows: List<Size>, f1: List<F32>, f2: List<F32> }

// The spans are in order, and neither overlap nor go past `size`.
pub spec fn are_apart(spans: [Span], size: Int) -> Bool {
  every j in 0..spans.size {
    spans[j].limit() <= size and every i in 0..j { spans[i].limit() <= spans[j].start }
  }
}

pub spec fn is_sample(input: Samples, row: Int, slot: Int, f1: F32, f2: F32) -> Bool {
  0 <= row < input.slots.size
    and row < input.f1.size
    and row < input.f2.size
    and input.slots[row] == slot
    and identical(input.f1[row], f1)
    and identical(input.f2[row], f2)
}

// Each of the span's places has a row that's in this slot, and that row's frequencies.
pub spec fn Grouped.has_samples(self, span: Span, slot: Int, input: Samples) -> Bool {
  span.start + span.count <= @rows.size
    and @f1.size == @rows.size
    and @f2.size == @rows.size
    and every i in span.start..span.start + span.count {
      is_sample(input, @rows[i], slot, @f1[i], @f2[i])
    }
}

pub spec fn count_in_slot(input: Samples, runs: [Run], slot: Int) -> Int {
  in_slot(input.slots, rows_in(runs), slot).size
}

fn count_slots(slots: [u32], edit counts: [Int]) {
  claim every slot in 0..counts.size {
    counts[slot] == (old counts)[slot] + slots.count(each => each == slot)
  }

  claim counts.sum() == (old counts).sum() + slots.size
  claim every slot in slots { slot < counts.size }

  for slot in slots { counts[slot] += 1 }
}

// Copies a run's samples to the next free places in their spans. It comes after the rows that are
// `done`.
fn deal(
  input: Samples,
  run: Run,
  edit next: [Size],
  edit rows: [Size],
  edit f1: [F32],
  edit f2: [F32],
  spans: ProofOnly<List<Span>>,
  done: ProofOnly<List<Run>>,
) {
  require f1.size == rows.size, f2.size == rows.size

  proved require are_apart(spans, rows.size)
  proved require has_room(
    spans,
    input.slots,
    rows_in(done) + range_list(run.start, run.start + run.size),
  )
  proved require is_dealt(input, spans, rows_in(done), next, rows, f1, f2)
  claim is_dealt(
    input,
    spans,
    rows_in(done) + range_list(run.start, run.start + run.size),
    next,
    rows,
    f1,
    f2,
  )

  (slots, from_f1, from_f2) =
    (input.slots[..run.end()], input.f1[..run.end()], input.f2[..run.end()])
  for row in run.start..run.end() {
    // Each span has the rows so far that are in its slot.
    invariant is_dealt(input, spans, rows_in(done) + range_list(run.start, row), next, rows, f1, f2)

    slot = slots[row]
    at = next[slot]
    proof room_for_less(spans, input.slots, rows_in(done), run.start, row, run.start + run.size)
    proof deal_one(
      input,
      spans,
      rows_in(done) + range_list(run.start, row),
      next,
      rows,
      f1,
      f2,
      row,
    )
    (rows[at], f1[at], f2[at]) = (row, from_f1[row], from_f2[row])
    next[slot] = at + 1
  }
}

fn slot_counts(input: Samples, runs: [Run], slot_count: Size) -> List<Int> {
  claim result.size == slot_count, result.sum() == runs.sum(run => run.size)
  claim every slot in 0..slot_count {
    result[slot] == in_slot(input.slots, rows_in(runs), slot).size
  }

  claim every row in rows_in(runs) {
    0 <= row < input.slots.size and input.slots[row] < slot_count
  }

  var counts = List.filled(slot_count, 0)
  for i, run in runs {
    invariant every slot in 0..slot_count {
      counts[slot] == in_slot(input.slots, rows_in(runs[..i]), slot).size
    }

    invariant every row in rows_in(runs[..i]) {
      0 <= row < input.slots.size and input.slots[row] < slot_count
    }

    count_slots(input.slots[run.start..run.end()], edit counts)
    proof counted_slots(input.slots, slot_count, run.start, run.start + run.size)
  }

  counts
}

// Returns a span for each count, and the size of them all.
fn lay_out(counts: [Int]) -> (List<Span>, Size) {
  claim result.0.map(span => Int(span.count)) == counts
  claim are_apart(result.0, result.1)

  var spans = List<Span>(), total: Size = 0
  spans.reserve(counts.size)
  for count in counts {
    span = Span { start: total, count }
    total = span.padded_end()
    spans.push(span)
  }

  (spans, total)
}

// This is a counting sort, so a span keeps the runs' order.
pub fn Grouped.of(input: Samples, runs: [Run], vowel_count: Size) -> Grouped {
  claim result.spans.size == vowel_count + 1, are_apart(result.spans, result.rows.size)
  claim every slot, span in result.spans { result.has_samples(span, slot, input) }

  claim every slot, span in result.spans { span.count == count_in_slot(input, runs, slot) }

  // No row is lost, repeated or brought in.
  claim result.spans.sum(span => span.count) == runs.sum(run => run.size)
  claim every row: Size {
    result.spans.sum(span => times_at(result.rows, span.start, span.count, row))
      == times_in(runs, row)
  }

  (spans, total) = lay_out(slot_counts(input, runs, vowel_count + 1))
  var next = spans.map(span => span.start), rows = List<Size>.filled(total, 0)
  var f1 = List.filled(total, F32.infinity()), f2 = List.filled(total, F32.infinity())
  for i, run in runs {
    invariant is_dealt(input, spans, rows_in(runs[..i]), next, rows, f1, f2)

    proof room_for_fewer_runs(spans, input.slots, runs, i + 1)
    deal(
      input,
      run,
      edit next,
      edit rows,
      edit f1,
      edit f2,
      proof_only(spans),
      proof_only(runs[..i]),
    )
  }

  prove every row: Size {
    spans.sum(span => times_at(rows, span.start, span.count, row)) == times_in(runs, row)
  } by {
    all_dealt(input, spans, runs, next, rows, f1, f2, row)
  }

  Grouped { spans, rows, f1, f2 }
}
