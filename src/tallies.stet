// Counts the speakers in an age band who keep each pair of vowels apart.
import ./ages { Band, MinSpeakers }
import ./histories { Reading }
import ./medians
import ./study { Settings }
import ./targets { VowelPair }

// Returns the reading that a speaker is counted by: their last clear one, or else their last.
fn deciding(history: [Reading]) -> Reading {
  require not history.is_empty()

  history[history.find_last_where(each => each.verdict is not :unclear) else (history.size - 1)]
}

// The speakers who have been counted for one pair, and an overlap for each.
type Counted { apart: Size = 0, overlapping: Size = 0, unclear: Size = 0, overlaps: List<F64> = [] }

fn Counted.add(edit self, reading: Reading) {
  @overlaps.push(reading.overlap)
  match reading.verdict {
    :apart => @apart += 1
    :overlapping => @overlapping += 1
    :unclear => @unclear += 1
  }
}

pub data Tally { apart: Size, overlapping: Size, unclear: Size, median_overlap: F64 }

fn Counted.tally(self, min_speakers: MinSpeakers) -> Tally? {
  if @overlaps.size < min_speakers { return none }
  median_overlap = medians.of(@overlaps)
  Tally { apart: @apart, overlapping: @overlapping, unclear: @unclear, median_overlap }
}

// The tally is none if it's withheld, because there are too few speakers.
pub data Row { vowels: VowelPair, speakers: Size, tally: Tally? }

// Returns a row for each pair that any of the band's sessions compared, in the targets' order.
pub fn of_band(band: Band, settings: Settings) -> List<Row> {
  var found = Map<VowelPair, Counted>()
  for _, sessions in band.sessions.group_by(session => session.speaker) {
    for vowels, history in histories.of(sessions, settings) {
      found.get_or_insert(vowels, Counted {}).add(deciding(history))
    }
  }

  rows = found.map((vowels, counted) => {
    Row { vowels, speakers: counted.overlaps.size, tally: counted.tally(settings.min_speakers) }
  })

  rows.sorted_by(row => row.vowels)
}
