// Reads a block's usual cells with vector code, a column at a time: short labels, short decimals,
// and a session that's the same as on the line before. It leaves anything else for the caller.
import masks
import cpu/simd512
import ./input_columns { Columns }
import ./kernels { lanes }
import ./rows { Block, LineSet, Positions, max_groups, max_lines, window_size }
import ./samples { Slot }
import ./scales
import ./targets { Targets }

// The slot of a line whose vowel wasn't found here.
pub const unknown: Slot = 0

const each_byte: u64 = 0x0101_0101_0101_0101

// Moves a cell from the front of a word to its end, with zeros before it. Returns 0 if the cell is
// empty or doesn't fit.
inline fn right_aligned(word: u64, size: u64) -> u64 {
  spare = 8 -% size
  if spare < 8 { word <<% Int((spare & 7) * 8) } else { 0 }
}

// An ordinary line's cell has no comma, so each of its bytes is nonzero here, and the word is that
// cell's alone.
inline fn label_word(word: u64, size: u64) -> u64 { right_aligned(word ^ (each_byte * ','), size) }

data Spelling { language: u64 = 0, vowel: u64 = 0, slot: Slot = unknown }

// Returns how the targets are usually written, which is with or without quotes.
fn spellings(targets: Targets) -> List<Spelling> {
  var found = List<Spelling>()
  for quote in ["", "\""] {
    for id, target in targets.all {
      if "{target.language}{target.vowel}".find_in(ascii_set(",\"")) is not none { continue }
      words = [target.language, target.vowel].map(label => {
        cell = "{quote}{label}{quote}"
        label_word(cell.bytes.load_le64_padded(), u64(cell.size))
      })

      if not words.has(0) {
        found.push(Spelling { language: words[0], vowel: words[1], slot: samples.slot_of(id) })
      }
    }
  }

  found
}

const table_bits = 10

inline fn hash(language: u64, vowel: u64, multiplier: u64) -> u16 {
  u16(
    (((language >> 29) ^ (language <<% 3) ^ vowel.rotate_left(17)) *% multiplier)
      >> (64 - table_bits)
  )
}

// All that's needed to read the lines of one file.
pub type Layout {
  pub readonly columns: Columns,
  pub readonly targets: Targets,
  pub readonly used: List<Size>,
  // The ranges of neighboring columns that name a session.
  session_spans: List<(Size, Size)>,
  // A spelling is at its hash, or is left out if another has that place.
  table: List<Spelling>,
  multiplier: u64,
}

pub fn Layout.new(columns: Columns, targets: Targets) -> Layout {
  naming = [some(columns.speaker), columns.session, some(columns.age)]
    .filter_map(column => column)
    .sorted()
  var session_spans = List<(Size, Size)>()
  for column in naming {
    if session_spans.last()?.1 != column { session_spans.push((column, column)) }
    session_spans[session_spans.size - 1].1 = column + 1
  }

  known = spellings(targets)
  var multiplier: u64 = 1
  for _attempt in 0..32 {
    multiplier = multiplier *% 0x9e37_79b9_7f4a_7c15
    if Set.of(known.map(each => hash(each.language, each.vowel, multiplier))).size == known.size {
      break
    }
  }

  var table = List.filled(1 << table_bits, Spelling {})
  for each in reverse known { table[hash(each.language, each.vowel, multiplier)] = each }
  var used = naming + [columns.language, columns.vowel, columns.f1, columns.f2]
  if columns.scale is some(column) { used.push(column) }
  Layout { columns, targets, used, session_spans, table, multiplier }
}

// Takes four bytes from 0 to 9.
inline fn four_digit_value(digits: u32) -> u32 {
  pairs = ((digits *% (10 * 256 + 1)) >> 8) & 0x00ff_00ff
  (pairs *% (100 * 65_536 + 1)) >> 16
}

const powers_of_ten: [F32; 8] = [1.0, 1e1, 1e2, 1e3, 1e4, 1e5, 1e6, 1e7]

// Takes up to eight bytes of digits, with at most one point among them, and returns the digits as
// bytes from 0 to 9, with the number of decimals in the top three bits. Anything else gives 0.
inline fn decimal_digits(word: u64, size: u64) -> u64 {
  bytes = right_aligned(word ^ (each_byte * '0'), size)
  point = (((bytes +% each_byte * 0x76) | bytes) >> 7) & each_byte
  cleared = bytes ^ ((point <<% 5) -% (point <<% 1))  // A point is 30 by now.
  before = if point == 0 { 0 } else { cleared & (point -% 1) }
  digits = (cleared ^ before) | (before <<% 8)
  faults = (point & (point -% 1)) | (cleared & ((point <<% 8) -% point))
  if faults == 0 { digits | (u64(point.leading_zeros() >> 3) <<% 61) } else { 0 }
}

// Takes the halves of `decimal_digits`, and gives NaN for zero. Seven digits and a power of ten are
// both exact in an F32, so only the division rounds, and the result is the nearest float.
inline fn decimal_value(first: u32, second: u32) -> F32 {
  whole = four_digit_value(first) * 10_000 + four_digit_value(second & 0x0fff_ffff)
  value = F32(i32(whole)) / powers_of_ten[Int(second >> 29)]
  if whole == 0 { F32.nan() } else { value }
}

// What was read from each line of a block. A frequency is NaN if it wasn't read.
pub type Values {
  pub readonly slots: [Slot; max_lines] = [unknown; max_lines],
  pub readonly f1: [F32; max_lines] = [0.0; max_lines],
  pub readonly f2: [F32; max_lines] = [0.0; max_lines],
  // Every ordinary line's scale is read, so this is NaN only if it's bad.
  pub readonly scales: [F32; max_lines] = [scales.blank; max_lines],
  // The ordinary lines that name their session as the line before does, if that's ordinary too.
  pub readonly same_session: LineSet = [0; max_groups],
  // Those of them whose vowel, frequencies and scale were all read.
  complete: LineSet = [0; max_groups],
  // This is scratch space, with a word for each line from each of two columns.
  words: [[u64; max_lines]; 2] = [[0; max_lines]; 2],
}

pub fn Values.new() -> Values { Values {} }

inline fn cell_size(starts: Positions, ends: Positions, line: Size) -> u64 {
  u64(ends[line] -% starts[line] -% 1)
}

// Leaves in `lines` those whose cells, from `starts` to `ends`, are as on the line before.
inline fn keep_repeats(
  block: Block,
  window: [u8],
  starts: Positions,
  ends: Positions,
  edit words: [u64; max_lines],
  edit lines: LineSet,
) {
  require window.size == window_size

  lines[0] &= ~1
  var before = [u8(0); 64]
  for group in 0..block.group_count() {
    for k in 0..lanes {
      start = Int(starts[group * lanes + k])
      var text = [u8(0); 64]
      for j in 0..64 { text[j] = window[start + j] }
      words[group * lanes + k] = masks.bitmask_x64(j => text[j] != before[j])
      before = text
    }
  }

  // The byte after the cells has to match too, or the line before might go on.
  for group in 0..block.group_count() {
    at = group * lanes
    lines[group] &= masks.bitmask_x16(
      k => u64(words[at + k].trailing_zeros()) > cell_size(starts, ends, at + k)
    )
  }
}

inline fn Values.compare_sessions(edit self, block: Block, window: [u8], layout: Layout) {
  require window.size == window_size

  @same_session = block.ordinary
  for (first, end) in layout.session_spans {
    (starts, ends) = (block.starts[first], block.starts[end])
    keep_repeats(block, window, starts, ends, edit @words[0], edit @same_session)
  }
}

inline fn load_words(block: Block, window: [u8], column: Size, edit words: [u64; max_lines]) {
  require window.size == window_size

  starts = block.starts[column]
  for group in 0..block.group_count() {
    for k in 0..lanes {
      words[group * lanes + k] = window.load_le64(starts[group * lanes + k])
    }
  }
}

inline fn read_decimals(
  block: Block,
  column: Size,
  edit words: [u64; max_lines],
  edit into: [F32; max_lines],
) {
  (starts, ends) = (block.starts[column], block.starts[column + 1])
  for half in 0..2 * block.group_count() {
    at = half * 8
    for k in 0..8 {
      words[at + k] = decimal_digits(words[at + k], cell_size(starts, ends, at + k))
    }
  }

  for group in 0..block.group_count() {
    at = group * lanes
    for k in 0..lanes {
      into[at + k] = decimal_value(u32.wrap(words[at + k]), u32(words[at + k] >> 32))
    }
  }
}

inline fn Values.read_scales(edit self, block: Block, window: [u8], column: Size) {
  require window.size == window_size

  load_words(block, window, column, edit @words[0])
  read_decimals(block, column, edit @words[0], edit @scales)

  // Any other cell, such as an empty one or one of 15 digits, is read only where it changes.
  var repeats = block.ordinary
  (starts, ends) = (block.starts[column], block.starts[column + 1])
  keep_repeats(block, window, starts, ends, edit @words[0], edit repeats)
  var last_ordinary: u16 = 0
  for group in 0..block.group_count() {
    (at, ordinary) = (group * lanes, block.ordinary[group])
    copies = repeats[group] & ((ordinary <<% 1) | (last_ordinary >> 15))
    last_ordinary = ordinary
    if copies == u16.max_value() {
      @scales[at..at + lanes].fill(@scales[at - 1])
      continue
    }

    var left = u64(ordinary & ~masks.bitmask_x16(k => scales.is_in_range(@scales[at + k])))
    while left != 0 {
      k = masks.first_set_bit(left)
      left = masks.clear_first_set_bit(left)
      @scales[at + k] = if ((copies >> k) & 1) == 1 {
        @scales[at + k - 1]
      } else {
        cell = block.cell(window, at + k, column)
        (scales.read_cell(cell) else scales.blank) catch _ { F32.nan() }
      }
    }
  }
}

inline fn make_labels(block: Block, column: Size, edit words: [u64; max_lines]) {
  (starts, ends) = (block.starts[column], block.starts[column + 1])
  for group in 0..block.group_count() {
    at = group * lanes
    for k in 0..lanes {
      words[at + k] = label_word(words[at + k], cell_size(starts, ends, at + k))
    }
  }
}

pub simd fn Values.read(edit self, block: Block, window: [u8], layout: Layout) {
  require window.size == window_size

  simd512.enable()
  @compare_sessions(block, window, layout)

  columns = layout.columns
  load_words(block, window, columns.f1, edit @words[0])
  load_words(block, window, columns.f2, edit @words[1])
  read_decimals(block, columns.f1, edit @words[0], edit @f1)
  read_decimals(block, columns.f2, edit @words[1], edit @f2)
  if columns.scale is some(column) { @read_scales(block, window, column) }

  load_words(block, window, columns.language, edit @words[0])
  load_words(block, window, columns.vowel, edit @words[1])
  make_labels(block, columns.language, edit @words[0])
  make_labels(block, columns.vowel, edit @words[1])
  (table, multiplier) = (layout.table[..1 << table_bits], layout.multiplier)
  for group in 0..block.group_count() {
    at = group * lanes
    for k in 0..lanes {
      @slots[at + k] = hash(@words[0][at + k], @words[1][at + k], multiplier)
    }
  }

  for group in 0..block.group_count() {
    for k in 0..lanes {
      line = group * lanes + k
      found = table[@slots[line]]
      difference = (found.language ^ @words[0][line]) | (found.vowel ^ @words[1][line])
      @slots[line] = if difference == 0 { found.slot } else { unknown }
    }
  }

  @complete = [0; max_groups]
  for group in 0..block.group_count() {
    at = group * lanes
    missing = masks.bitmask_x16(
      k => (@slots[at + k] == unknown)
        | @f1[at + k].is_nan()
        | @f2[at + k].is_nan()
        | @scales[at + k].is_nan()
    )
    @complete[group] = @same_session[group] & ~missing
  }
}

// Counts the lines from this one on that go on with a session, and need nothing more.
pub fn Values.complete_from(self, line: Size) -> Size {
  var gaps = ~@complete[line / lanes] & (u16.max_value() <<% (line % lanes)), group = line / lanes
  while gaps == 0 {
    group += 1
    gaps = ~@complete[group]
  }

  group * lanes + gaps.trailing_zeros() - line
}
