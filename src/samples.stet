// Holds measurements in columns, so that vector code can read them, in 12 bytes for each row.
import ./kernels
import ./targets { VowelId }

// What a sample is filed under within its session: its vowel, or else `implausible`.
pub type Slot = u32

pub const implausible: Slot = 0

pub fn slot_of(vowel: VowelId) -> Slot { Slot(vowel + 1) }
pub fn vowel_in(slot: Size) -> VowelId { slot - 1 }

// Each list has an item for every row, which means nothing if the row couldn't be read.
// Frequencies are in Hz.
pub data Samples { slots: List<Slot> = [], f1: List<F32> = [], f2: List<F32> = [] }

// Rows that follow one another, were all read, and give the same session and age.
pub data Run { start: Size, size: Size }

pub fn Run.end(self) -> Size { @start + @size }

pub spec fn Run.has(self, row: Int) -> Bool { @start <= row < @start + @size }

pub spec fn times_in(runs: [Run], row: Int) -> Int { runs.sum(run => Int(run.has(row))) }

pub fn Samples.push(edit self, vowel: VowelId, f1: F32, f2: F32) {
  @slots.push(slot_of(vowel))
  @f1.push(f1)
  @f2.push(f2)
}

// Adds a row whose values mean nothing, so that later rows are at their own numbers even if this
// one is rejected. If it isn't, `put` fills it in.
pub fn Samples.hold_place(edit self) { @push(0, 0.0, 0.0) }

pub fn Samples.put(edit self, row: Size, slot: Slot, f1: F32, f2: F32) {
  (@slots[row], @f1[row], @f2[row]) = (slot, f1, f2)
}

pub fn Samples.extend(edit self, slots: [Slot], f1: [F32], f2: [F32]) {
  @slots.extend(slots)
  @f1.extend(f1)
  @f2.extend(f2)
}

pub fn Samples.reserve(edit self, more: Int) {
  @slots.reserve_exact(more)
  @f1.reserve_exact(more)
  @f2.reserve_exact(more)
}

pub fn Samples.split_off(edit self, at: Size) -> Samples {
  Samples { slots: @slots.split_off(at), f1: @f1.split_off(at), f2: @f2.split_off(at) }
}

pub fn Samples.screen(edit self) { kernels.screen(@f1, @f2, edit @slots, implausible) }
