// A run is the segments that make up one instruction or one answer, such as a T and its U.
//
// Only the first segment names the slip. So the rest belong to it only if no record can have been
// lost in between, which the sequence numbers show.
import ./layout
import ./problems { Fault }
import ./records { Record }

// `code` is the instruction's code, or the outcome's.
pub type Segment {
  pub readonly record: Record,
  pub readonly batch: Int,
  pub readonly sequence: Int,
  pub readonly letter: u8,
  pub readonly code: Text,
}
  claim layout.number(@record, 4, 7) == @batch and layout.number(@record, 9, 13) == @sequence
  claim layout.letter(@record) == @letter
  claim @letter is 'P' | 'Q' | 'R' | 'S' | 'T' | 'U' | 'Y'
  claim if layout.field(@record, 16, 17).is_ascii() { layout.has_text(@record, 16, 17, @code) }

// Hands the record back, since it may still name a slip.
pub data Unreadable { record: Record, fault: Fault }

pub fn Segment.parse(take record: Record) -> Segment {
  (batch, sequence, letter, code) = (
    record.number(4, 7, "batch number"),
    record.number(9, 13, "sequence number"),
    record.field(14, 14)[0],
    record.text(16, 17),
  ) catch fault {
    fail Unreadable { record, fault }
  }

  if letter is not 'P' | 'Q' | 'R' | 'S' | 'T' | 'U' | 'Y' {
    fail Unreadable { record, fault: :bad_field("segment's letter") }
  }

  Segment { record, batch, sequence, letter, code }
}

// No two segments of a file should have the same.
pub fn Segment.number(self) -> (Int, Int) { (@batch, @sequence) }

pub fn Segment.is_first(self) -> Bool { @letter is 'P' | 'T' }

pub fn Segment.comes_right_after(self, previous: Segment) -> Bool {
  @batch == previous.batch and @sequence > previous.sequence and @sequence - 1 == previous.sequence
}

// `is_whole` says that the next record in the file shows that no segment was lost from the end.
pub type Run { pub readonly segments: List<Segment>, pub is_whole: Bool = false }
  claim @segments.size >= 1
  claim every i in 1..@segments.size {
    @segments[i].batch == @segments[i - 1].batch
      and @segments[i].sequence == @segments[i - 1].sequence + 1
      and @segments[i].code == @segments[i - 1].code
  }
  // No other letter can spoil a complete answer.
  claim every i in 2..@segments.size {
    if @segments[0].letter == 'T' and @segments[1].letter == 'U' { @segments[i].letter == 'Y' }
  }

pub fn Run.new(take first: Segment) -> Run { Run { segments: [first] } }

pub fn Run.first(self) -> read Segment { @segments[0] }

pub fn Run.last(self) -> read Segment { @segments[@segments.size - 1] }

// Only a Y belongs after a T and its U. Anything else may be the next T with a wrong letter.
pub fn Run.is_continued_by(self, next: Segment) -> Bool {
  is_pair = @first().letter == 'T' and @segments.get(1)?.letter == 'U'
  if is_pair and next.letter != 'Y' { return false }
  not next.is_first() and next.comes_right_after(@last()) and next.code == @last().code
}

pub fn Run.add(edit self, take next: Segment) {
  require @is_continued_by(next)

  @segments.push(next)
}
