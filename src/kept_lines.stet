// Writes the lines of kept.csv, which is about as large as the input. Vector code works out the
// digits of a block of samples, and each line is then a few stores that overlap.
import masks
import cpu/simd512
import ./digits
import ./kernels { lanes }
import ./normalize { Kept, Outcome }

// Labels are copied this many bytes at a time.
const stride = 32

// Three numbers and a line feed take at most 22 bytes, and storing them touches no more.
const numbers_room = 22

// The text is the first `size` bytes. The rest are room for more, which needn't be cleared first.
pub type Buffer { bytes: List<u8> = [], pub readonly size: Size = 0 }

// A buffer seldom outgrows this. It takes no memory until it's used, whereas growing to it would
// leave old blocks behind.
const usual_room = 15 << 17

pub fn Buffer.new() -> Buffer {
  var buffer = Buffer {}
  buffer.bytes.reserve_exact(usual_room)
  buffer
}

pub fn Buffer.text(self) -> [u8] { @bytes[..@size] }
pub fn Buffer.clear(edit self) { @size = 0 }

// Appends a line for each of a vowel's samples. `labels` comes after the line number, and starts
// with its comma. `first_line` is the line number of row 0.
pub simd fn add(edit buffer: Buffer, outcome: Outcome, kept: Kept, labels: [u8], first_line: Size) {
  simd512.enable()
  if labels.size > 2 * stride {
    return add_singly(edit buffer, outcome, kept.start, kept.end(), labels, first_line)
  }

  var padded = [u8(0); 2 * stride]
  padded[..labels.size].copy_from(labels)
  line_room = 8 + 2 * stride + numbers_room
  var at: Size = buffer.size
  edit out = buffer.bytes
  room = at + kept.cloud.count * (8 + labels.size + numbers_room) + line_room
  if out.size < room { out.grow_to(room, 0) }

  var words = [u64(0); lanes], rounded = [u16(0); 3 * lanes], start = kept.start
  end = kept.end()
  while start < end {
    count = min(lanes, end - start)
    (rows, distances) =
      (outcome.rows[start..start + lanes], outcome.distances[start..start + lanes])
    (z1, z2) = (outcome.z1[start..start + lanes], outcome.z2[start..start + lanes])
    if masks.bitmask_x16(k => first_line + rows[k] >= digits.word_limit) != 0 { break }
    are_barks = masks.bitmask_x16(
      k => digits.is_barks(z1[k]) & digits.is_barks(z2[k]) & digits.is_barks(distances[k])
    )
    if (~are_barks).trailing_zeros() < count { break }

    for k in 0..lanes { words[k] = digits.of_whole(u32.wrap(first_line + rows[k])) }
    for k in 0..lanes { rounded[k] = digits.thousandths_in(z1[k]) }
    for k in 0..lanes { rounded[lanes + k] = digits.thousandths_in(z2[k]) }
    for k in 0..lanes { rounded[2 * lanes + k] = digits.thousandths_in(distances[k]) }

    for k in 0..count {
      edit line = out[at..at + line_room]
      var size = digits.store_whole(edit line, 0, words[k])
      for j in 0..stride { line[size + j] = padded[j] }
      if labels.size > stride {
        for j in 0..stride { line[size + stride + j] = padded[stride + j] }
      }

      size += labels.size
      size += digits.store_barks(edit line, size, rounded[k])
      size += digits.store_barks(edit line, size, rounded[lanes + k])
      size += digits.store_barks(edit line, size, rounded[2 * lanes + k])
      line[size] = '\n'
      at += size + 1
    }

    start += count
  }

  buffer.size = at
  if start < end {
    add_singly(edit buffer, outcome, start, end, labels, first_line)
  }
}

// This is for long labels, line numbers that don't fit in a word, and values outside the table.
fn add_singly(
  edit buffer: Buffer,
  outcome: Outcome,
  start: Size,
  end: Int,
  labels: [u8],
  first_line: Size,
) {
  edit out = buffer.bytes
  out.truncate(buffer.size)
  for i in start..end {
    out.extend_number(first_line + outcome.rows[i], 10)
    out.extend(labels)
    for value in [outcome.z1[i], outcome.z2[i], outcome.distances[i]] {
      digits.add_barks(edit out, value)
    }

    out.push('\n')
  }

  buffer.size = out.size
}
