// Reads a batch of text, a block of lines at a time. It takes the vector code's values where there
// are any, and files the other lines one by one.
part of corpus

// Reads what vector code couldn't, of an ordinary line whose session is known.
fn read_rest(
  edit into: Samples,
  row: Size,
  block: Block,
  values: Values,
  window: [u8],
  line: Size,
  layout: Layout,
) {
  columns = layout.columns
  if into.slots[row] == quick.unknown {
    language = block.cell(window, line, columns.language)
    vowel = layout.targets.find(language, block.cell(window, line, columns.vowel))
    into.slots[row] = samples.slot_of(vowel else fail Reason.no_target)
  }

  if into.f1[row].is_nan() {
    into.f1[row] = read_formant(block.cell(window, line, columns.f1))
  }

  if into.f2[row].is_nan() {
    into.f2[row] = read_formant(block.cell(window, line, columns.f2))
  }

  if values.scales[line].is_nan() { fail Reason.bad_scale }
}

fn Gathered.add_block(edit self, block: Block, values: Values, window: [u8], layout: Layout) {
  claim @row_count == old @row_count + block.line_count

  (first_row, count) = (@row_count, block.line_count)
  @samples.extend(values.slots[..count], values.f1[..count], values.f2[..count])

  // This is the session that the line before names, if that's known. It has taken a readable row
  // with that line's very age, so a line that repeats it can't lower its exact age.
  var previous: Size? = none
  var cells = List.filled(layout.columns.count, window[..0])
  while @row_count < first_row + count {
    line = @row_count - first_row
    if previous is some(session) and rows.has_line(values.same_session, line) {
      complete = values.complete_from(line)
      if line + complete > count { panic("only a block's own lines are complete") }
      if layout.columns.scale is not none {
        @sessions[session].measured.add(values.scales[line..line + max(complete, 1)])
      }

      if complete == 0 {
        read_rest(edit @samples, @row_count, block, values, window, line, layout) catch reason {
          @reject(reason)
          continue
        }
      }

      // The proofs take the vector code's word that these lines name the same session.
      @accept(session, max(complete, 1), proof_only(@sessions.get(session)?.name()))
    } else if rows.has_line(block.ordinary, line) {
      for column in layout.used { cells[column] = block.cell(window, line, column) }
      previous = @add_cells(cells, layout)
    } else {
      text = block.line(window, line)
      if rows.is_miscounted(text, cells.size) {
        @reject(:malformed_row)
      } else {
        @add_plainly(text, layout)
      }

      previous = none
    }
  }
}

// Reads the lines in the first `size` bytes. The rest are a margin, which may hold anything.
pub fn read_batch(text: [u8], size: Size, layout: Layout) -> Gathered {
  require size + rows.window_size <= text.size

  var batch = Gathered {}, block = Block(layout.columns.count), values = Values(), at: Size = 0
  while at < size {
    window = text[at..at + rows.window_size]
    block.read(window, size - at)
    if block.size() > 0 {
      // The first block says about how many rows to expect.
      if at == 0 {
        batch.samples.reserve((size + size / 8) * block.line_count / block.size())
      }

      values.read(block, window, layout)
      batch.add_block(block, values, window, layout)
      at += block.size()
    } else {
      // This line has no ending, or is too long for a block.
      (line, rest) = text[at..size].cut('\n')
      batch.samples.hold_place()
      batch.add_plainly(if rest is none { line } else { line.strip_suffix("\r") else line }, layout)
      at += line.size + 1
    }
  }

  // A rejected row would keep whatever the vector code made of it, which can vary with the batch.
  for each in batch.rejected { batch.samples.put(each.row, samples.implausible, 0.0, 0.0) }
  batch.samples.screen()
  batch
}
