// Reads a file's lines in batches that any core can fetch for itself. Batch n has the lines that
// start in the nth range of bytes.
import io
import ./rows

// The lines are from `start` to `end`, which is the size that the file had when it was opened.
pub data Plan { start: Size, end: Size, batch_bytes: Size }
  where 0 < start <= end and batch_bytes > 0

// There's always a last batch, even if it's empty.
pub fn Plan.count(self) -> Size { max((@end - @start).ceil_div(@batch_bytes), 1) }

// A batch's last line seldom goes on further than this past its range.
const usual_overrun = 512

// Returns where the batch's lines start and end in `buffer`, and leaves a window's margin after
// them.
pub fn Plan.read(self, file: io.File, number: Size, edit buffer: List<u8>) -> (Size, Size) {
  // A line starts after a line feed, so this looks for those, one byte earlier.
  offset = @start - 1 + number * @batch_bytes
  available = @end - offset
  range = min(@batch_bytes, available)
  var size: Size = 0, wanted = range + usual_overrun
  loop {
    end = min(wanted, available)
    buffer.grow_to(end + rows.window_size, 0)
    if file.read_at(offset + size, edit buffer[size..end]) < end - size {
      fail file.error(:changed)
    }

    (size, wanted) = (end, 2 * end)

    first = buffer[..range].find('\n') else return (0, 0)
    if buffer[range..size].find('\n') is some(last) { return (first + 1, range + last + 1) }
    if size == available { return (first + 1, size) }
  }
}
