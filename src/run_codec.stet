// Writes a saved sequence's runs as bytes. Each corrected typo splits a run, so there can be one
// for every few characters, and their size decides how close a save comes to the visible text's.
//
// A run is a list of LEB128 numbers, and usually takes two bytes:
// - its length, shifted left past the three flags below
// - its author, if that differs from the last run's
// - its time, as a signed distance from the end of the last run
// - its deletion's author and number, if it has one

import leb128
import ./ids { EditId, Participant }

const flag_bits = 3
const fence_flag: u64 = 1
const author_flag: u64 = 2
const deletion_flag: u64 = 4

// `author` is a position in a list of the authors.
pub data PackedRun { author: Size, time: Size, length: Size, deletion: EditId?, is_fence: Bool }

pub fn encode(runs: [PackedRun]) -> List<u8> {
  var out = List<u8>(), author = 0, end = 0
  for run in runs {
    var header = u64(run.length) << flag_bits
    if run.is_fence { header |= fence_flag }
    if run.author != author { header |= author_flag }
    if run.deletion is not none { header |= deletion_flag }

    leb128.put(edit out, header)
    if run.author != author { leb128.put(edit out, u64(run.author)) }
    leb128.put_zigzag(edit out, run.time - end)
    if run.deletion is some(deletion) {
      leb128.put(edit out, u64(deletion.author))
      leb128.put(edit out, u64(deletion.number))
    }

    author = run.author
    end = run.time + run.length
  }

  out
}

pub fn decode(input: [u8]) -> List<PackedRun>? {
  claim never panics

  var runs = List<PackedRun>(), at = 0, author: Size = 0, end = 0
  while at < input.size {
    header = try leb128.read(input, edit at)
    length = try Size.of(header >> flag_bits)
    if (header & author_flag) != 0 { author = try Size.of(try leb128.read(input, edit at)) }
    distance = leb128.from_zigzag(try leb128.read(input, edit at))
    time = try Size.of(try end.checked_add(distance))

    var deletion: EditId? = none
    if (header & deletion_flag) != 0 {
      deleter = Participant(try leb128.read(input, edit at))
      deletion = EditId { author: deleter, number: try Size.of(try leb128.read(input, edit at)) }
    }

    runs.push(PackedRun { author, time, length, deletion, is_fence: (header & fence_flag) != 0 })
    end = time + length
  }

  runs
}
