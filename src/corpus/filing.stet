// Files one row at a time under its session, or as rejected. The row already has its place in
// `samples`.
part of corpus

// Counts the next row as rejected.
fn Gathered.reject(edit self, reason: Reason) {
  claim @row_count == old @row_count + 1

  @rejected.push(Rejection { row: @row_count, reason })
  @row_count += 1
  @names = proof_only(@names + [none])
}

// Counts the next rows as a session's. Their samples have been stored.
fn Gathered.accept(edit self, session: Size, count: Size, name: ProofOnly<Name?>) {
  proved require session >= @sessions.size or name == some(@sessions[session].name())
  claim @row_count == old @row_count + count

  @sessions[session].add(Run { start: @row_count, size: count })
  @row_count += count
  @names = proof_only(@names + range_list(0, count).map(_ => name))
}

// Returns the position of the session that the next row names.
fn Gathered.find_or_start(edit self, naming: Naming) -> Size {
  claim @row_count == old @row_count
  claim @sessions.get(result)?.name()
    == some(name_of(naming.speaker, naming.label, naming.age.months))

  write_key(edit @key, naming.speaker, naming.label, naming.age.months)
  position = @positions.get_or_insert(@key, @sessions.size)
  if position == @sessions.size {
    (some(speaker), some(label)) = (naming.speaker.utf8(), naming.label.utf8())
      else panic("only a line in UTF-8 is split into cells")

    // The empty run marks where the session starts, even if this row is rejected and only gives a
    // scale. `split_off_last_session` cuts a batch there, so it needs every session to have a run.
    runs: List<Run> = [Run { start: @row_count, size: 0 }]
    @sessions.push(Session { speaker, label, age: naming.age.months, runs })
  }

  position
}

// Adds the next row, and returns its session's position unless it's rejected.
fn Gathered.add_cells(edit self, cells: [[u8]], layout: Layout) -> Size? {
  claim @row_count == old @row_count + 1

  naming = read_naming(cells, layout.columns) catch reason {
    @reject(reason)
    return none
  }

  entry = read_entry(cells, layout.columns, layout.targets) catch reason {
    // This may be the only row that gives its session's scale.
    if (read_scale(cells, layout.columns) catch _ { none }) is some(scale) {
      session = @find_or_start(naming)
      @sessions[session].measured.add([scale])
    }

    @reject(reason)
    return none
  }

  position = @find_or_start(naming)
  @samples.put(@row_count, samples.slot_of(entry.vowel), entry.f1, entry.f2)
  if entry.scale is some(scale) { @sessions[position].measured.add([scale]) }
  @sessions[position].lower_age(naming.age.exact)
  @accept(position, 1, proof_only(name_in(cells, layout.columns)))
  position
}

fn Gathered.add_plainly(edit self, line: [u8], layout: Layout) {
  claim @row_count == old @row_count + 1

  cells = rows.split_line(line) catch reason { return @reject(reason) }
  _ = @add_cells(cells.map(cell => cell.bytes), layout)
}
