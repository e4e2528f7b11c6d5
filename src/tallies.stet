// Counts the speakers in an age band who keep each pair of vowels apart.
import ./ages { Band }
import ./histories { Reading }
import ./medians
import ./minimums { MinSpeakers }
import ./study { Settings }
import ./targets { VowelPair }
import ./visits { Visit, by_speaker }

// Returns the reading that a speaker is counted by: their last clear one, or else their last.
fn deciding(history: [Reading]) -> Reading {
  require not history.is_empty()

  claim any i, reading in history {
    identical(result, reading) and every later in i + 1..history.size {
      history[later].verdict is :unclear and result.verdict is not :unclear
    }
  }

  // An unclear visit never hides a clear one.
  claim (result.verdict is :unclear) == history.all(each => each.verdict is :unclear)

  history[history.find_last_where(each => each.verdict is not :unclear) else (history.size - 1)]
}

// The speakers who have been counted for one pair, and an overlap for each.
type Counted { apart: Size = 0, overlapping: Size = 0, unclear: Size = 0, overlaps: List<F64> = [] }
  claim @apart + @overlapping + @unclear == @overlaps.size

fn Counted.add(edit self, reading: Reading) {
  @overlaps.push(reading.overlap)
  match reading.verdict {
    :apart => @apart += 1
    :overlapping => @overlapping += 1
    :unclear => @unclear += 1
  }
}

pub data Tally { apart: Size, overlapping: Size, unclear: Size, median_overlap: F64 }

fn Counted.tally(self, min_speakers: MinSpeakers) -> Tally? {
  if @overlaps.size < min_speakers { return none }
  median_overlap = medians.of(@overlaps)
  Tally { apart: @apart, overlapping: @overlapping, unclear: @unclear, median_overlap }
}

// The tally is none if it's withheld, because there are too few speakers.
pub data Row { vowels: VowelPair, speakers: Size, tally: Tally? }

spec fn compared_among(speakers: [List<read Visit>], pair: VowelPair, settings: Settings) -> Int {
  speakers.count(visits => histories.any_compares(visits, pair, settings))
}

// Returns a row for each pair that any of the band's visits compared, in the targets' order.
pub fn of_band(band: Band, settings: Settings) -> List<Row> {
  spec everyone = by_speaker(band.visits).values()

  // Everyone who was compared counts once, however many samples or visits they gave.
  claim every row in result {
    row.speakers == compared_among(everyone, row.vowels, settings)
  }

  claim every vowels: VowelPair {
    (compared_among(everyone, vowels, settings) > 0) == any row in result { row.vowels == vowels }
  }

  claim every j in 0..result.size {
    every i in 0..j { result[i].vowels < result[j].vowels }
  }

  claim every row in result {
    (row.tally is not none) == (row.speakers >= settings.min_speakers)
      and if row.tally is some(tally) {
        tally.apart + tally.overlapping + tally.unclear == row.speakers
      }
  }

  speakers = by_speaker(band.visits).values()
  var found = Map<VowelPair, Counted>()
  for i, visits in speakers {
    invariant every _, counted in found { counted.overlaps.size > 0 }
    invariant every pair: VowelPair {
      (found.get(pair)?.overlaps.size else 0) == compared_among(speakers[..i], pair, settings)
    }

    own = histories.of(visits, settings)
    for vowels, history in own {
      invariant every _, counted in found { counted.overlaps.size > 0 }
      invariant every pair: VowelPair {
        (found.get(pair)?.overlaps.size else 0)
          == compared_among(speakers[..i], pair, settings)
            + Int(own.has(pair) and not _rest.has(pair))
      }

      found.get_or_insert(vowels, Counted {}).add(deciding(history))
    }
  }

  prove identical(speakers, everyone)
  rows = found.map((vowels, counted) => {
    Row { vowels, speakers: counted.overlaps.size, tally: counted.tally(settings.min_speakers) }
  })

  prove every row in rows {
    row.speakers == compared_among(everyone, row.vowels, settings)
  }

  rows.sorted_by(row => row.vowels)
}
