// Why the counting sort is right: each span has the rows so far that are in its slot, in order.
part of grouping

spec fn rows_in(runs: [Run]) -> [Int] {
  run = runs.last() else return []
  rows_in(runs[..runs.size - 1]) + range_list(run.start, run.start + run.size)
}

spec fn slot_at(slots: [u32], row: Int) -> Int {
  if 0 <= row < slots.size { Int(slots[row]) } else { -1 }
}

spec fn in_slot(slots: [u32], rows: [Int], slot: Int) -> [Int] {
  rows.filter(row => slot_at(slots, row) == slot)
}

spec fn has_room(spans: [Span], slots: [u32], rows: [Int]) -> Bool {
  every slot in 0..spans.size { in_slot(slots, rows, slot).size <= spans[slot].count }
}

// The places from `start` to `end` have the samples of the `wanted` rows.
spec fn is_filled(
  input: Samples,
  slot: Int,
  wanted: [Int],
  start: Int,
  end: Int,
  rows: [Size],
  f1: [F32],
  f2: [F32],
) -> Bool {
  0 <= start
    and end == start + wanted.size
    and end <= rows.size
    and f1.size == rows.size
    and f2.size == rows.size
    and every i in start..end {
      rows[i] == wanted[i - start] and is_sample(input, rows[i], slot, f1[i], f2[i])
    }
}

spec fn is_dealt(
  input: Samples,
  spans: [Span],
  done: [Int],
  next: [Size],
  rows: [Size],
  f1: [F32],
  f2: [F32],
) -> Bool {
  next.size == spans.size and every slot in 0..spans.size {
    is_filled(
      input,
      slot,
      in_slot(input.slots, done, slot),
      spans[slot].start,
      next[slot],
      rows,
      f1,
      f2,
    )
  }
}

proof fn counted_slots(slots: [u32], slot_count: Int, from: Int, to: Int) {
  require 0 <= from <= to <= slots.size
  decreases to - from
  claim every slot in 0..slot_count {
    slots[from..to].count(each => each == slot) == in_slot(slots, range_list(from, to), slot).size
  }

  if from < to { counted_slots(slots, slot_count, from, to - 1) }
}

proof fn room_for_less(spans: [Span], slots: [u32], done: [Int], from: Int, row: Int, to: Int) {
  require from <= row < to, has_room(spans, slots, done + range_list(from, to))
  claim has_room(spans, slots, done + range_list(from, row) + [row])
  claim done + range_list(from, row + 1) == done + range_list(from, row) + [row]

  prove done + range_list(from, to)
    == done + range_list(from, row) + [row] + range_list(row + 1, to)
}

proof fn room_for_fewer_runs(spans: [Span], slots: [u32], runs: [Run], n: Int) {
  require 0 <= n <= runs.size, has_room(spans, slots, rows_in(runs))
  decreases runs.size - n
  claim has_room(spans, slots, rows_in(runs[..n]))

  if n < runs.size { room_for_fewer_runs(spans, slots, runs, n + 1) }
}

// A row's span isn't full yet, so storing the row spoils no other span.
proof fn deal_one(
  input: Samples,
  spans: [Span],
  done: [Int],
  next: [Size],
  rows: [Size],
  f1: [F32],
  f2: [F32],
  row: Size,
) {
  require row < input.slots.size,
    row < input.f1.size,
    row < input.f2.size,
    input.slots[row] < next.size
  require are_apart(spans, rows.size),
    has_room(spans, input.slots, done + [Int(row)]),
    rows.size <= 1 << 56
  require is_dealt(input, spans, done, next, rows, f1, f2)

  spec slot = Int(input.slots[row])
  spec at = next[slot]
  claim at < rows.size
    and is_dealt(
      input,
      spans,
      done + [Int(row)],
      next.with_item_at(slot, at + 1),
      rows.with_item_at(at, row),
      f1.with_item_at(at, input.f1[row]),
      f2.with_item_at(at, input.f2[row]),
    )
}

proof fn times_in_range(from: Int, to: Int, row: Int) {
  claim range_list(from, to).count(each => each == row) == Int(from <= row < to)
}

proof fn times_in_rows(runs: [Run], row: Int) {
  claim rows_in(runs).count(each => each == row) == times_in(runs, row)

  if runs.last() is some(run) {
    times_in_rows(runs[..runs.size - 1], row)
    times_in_range(run.start, run.start + run.size, row)
  }
}

proof fn times_in_slot(slots: [u32], rows: [Int], slot: Int, row: Int) {
  claim in_slot(slots, rows, slot).count(each => each == row)
    == if slot_at(slots, row) == slot { rows.count(each => each == row) } else { 0 }
}

proof fn all_dealt(
  input: Samples,
  spans: [Span],
  runs: [Run],
  next: [Size],
  rows: [Size],
  f1: [F32],
  f2: [F32],
  row: Int,
) {
  require is_dealt(input, spans, rows_in(runs), next, rows, f1, f2)
  require every slot, span in spans { span.count == in_slot(input.slots, rows_in(runs), slot).size }
  require every each in rows_in(runs) { 0 <= slot_at(input.slots, each) < spans.size }
  claim spans.sum(span => times_at(rows, span.start, span.count, row)) == times_in(runs, row)

  own = slot_at(input.slots, row)
  times_in_rows(runs, row)
  prove every slot, span in spans {
    times_at(rows, span.start, span.count, row) == if slot == own { times_in(runs, row) } else { 0 }
  } by {
    times_in_slot(input.slots, rows_in(runs), slot, row)
  }

  if 0 <= own < spans.size {
    sum_differs_at(spans, own, span => times_at(rows, span.start, span.count, row), _ => 0)
  }
}
