// The frame of a CNAB 240 file: its header, its batches and their counts.
import ./layout
import ./lines { split_records }
import ./problems { Fault, Problem }
import ./records { Record, record_size }
import ./runs { Run, Segment }
import ./sequence_numbers { has_no_number_twice, separate_repeats }
import ./sources { Reach, Source }

pub type Direction = instructions | returns

// `repeats` has the runs that are left out because they repeat a sequence number, and `unread`
// has the records after the trailer.
pub data File {
  source: Frozen<Source>,
  direction: Direction,
  runs: List<Run> = [],
  repeats: List<Run> = [],
  unread: List<Record> = [],
  problems: List<Problem> = [],
}

fn reach_of(last: Record, records_before: Size) -> Reach {
  if last.kind() == :file_trailer and last.columns.size == record_size { return :whole }
  :cut_short(records_before * record_size + last.size_in_file)
}

fn parse_header(name: Str, header: Record, reach: Reach) -> File {
  if header.kind() != :file_header { fail Fault.no_header }
  header.check_length()
  direction: Direction = match header.field(143, 143)[0] {
    '1' => :instructions
    '2' => :returns
    else => fail Fault.bad_field("header's kind of file")
  }

  source = Source {
    created: header.day(144, "header's date"),
    time: header.number(152, 157, "header's time"),
    sequence: header.number(158, 163, "header's sequence number"),
    name,
    reach,
  }

  File { source: Frozen.of(source), direction }
}

// `open_run` is the one that the next segment may continue. The counts include the current record.
type Reader {
  file: File,
  runs: List<Run> = [],
  open_run: Run? = none,
  records_in_file: Int = 1,
  records_in_batch: Int = 0,
  is_in_batch: Bool = false,
  has_ended: Bool = false,
}

spec fn has_record(run: Run, record: Record) -> Bool {
  any segment in run.segments { segment.record == record }
}

spec fn is_in(runs: [Run], record: Record) -> Bool {
  any run in runs { has_record(run, record) }
}

// Says that a problem has the record's line, and the slip if it names one.
pub spec fn is_reported(problems: [Problem], name: Str, record: Record) -> Bool {
  any problem in problems {
    problem.file == name and problem.line == record.line and problem.slip == record.named_slip()
  }
}

// A batch's header or trailer, or the file's trailer.
spec fn is_frame(record: Record) -> Bool {
  layout.is_full_length(record) and layout.field(record, 8, 8).first() is some('1' | '5' | '9')
}

spec fn is_reported_unread(problems: [Problem], record: Record) -> Bool {
  any problem in problems {
    problem.fault is :after_trailer and problem.line <= record.line
  }
}

spec fn Reader.has_segment(self, record: Record) -> Bool {
  is_in(@runs, record) or (@open_run is some(run) and has_record(run, record))
}

spec fn Reader.accounts_for(self, record: Record) -> Bool {
  is_frame(record) or @has_segment(record) or is_reported(@file.problems, @file.source.name, record)
}

// Fails only if the header can't be read. Any later damage goes in the file's `problems`.
pub fn File.parse(name: Str, bytes: [u8]) -> File {
  claim never panics

  // No record goes missing in silence.
  claim if succeeds {
    every index, record in split_records(bytes) {
      index == 0
        or is_frame(record)
        or is_in(result.runs + result.repeats, record)
        or is_reported(result.problems, name, record)
        or (result.unread.has(record) and is_reported_unread(result.problems, record))
    }
  }

  // What wasn't read is part of no instruction and no answer.
  claim if succeeds {
    every record in result.unread { not is_in(result.runs, record) }
  }

  claim if succeeds {
    result.source.name == name and has_no_number_twice(result.runs)
  }

  claim if succeeds {
    header = split_records(bytes)[0]
    layout.has_day(header, 144, result.source.created)
      and layout.field(header, 143, 143)
        == if result.direction is :instructions { "1" } else { "2" }
  }

  var records = split_records(bytes)
  if records.is_empty() { fail Fault.no_header }
  last_line = records[records.size - 1].line
  reach = reach_of(records[records.size - 1], records.size - 1)
  var reader = Reader { file: parse_header(name, records.remove(0), reach) }
  spec body = records
  for at, record in take records {
    invariant every done in body[..at] {
      reader.accounts_for(done)
        or (reader.file.unread.has(done) and is_reported_unread(reader.file.problems, done))
    }

    invariant reader.file.unread.is_empty()
      or (reader.has_ended and at > 0 and is_reported_unread(reader.file.problems, body[at - 1]))
    invariant every left in reader.file.unread { not reader.has_segment(left) }
    invariant every kept: Record {
      if reader.has_segment(kept) { body[..at].has(kept) }
    }

    if reader.has_ended {
      if reader.file.unread.is_empty() { reader.report(record.line, :after_trailer) }
      reader.file.unread.push(record)
    } else {
      reader.read(record)
    }
  }

  reader.close_run()
  if not reader.has_ended { reader.report(last_line, :no_trailer) }
  (runs, repeats) = separate_repeats(take reader.runs)
  File { ..take reader.file, runs, repeats }
}

fn Reader.report(edit self, line: Int, take fault: Fault) {
  @file.problems.push(Problem { file: @file.source.name, line, fault })
}

fn Reader.report_damage(edit self, record: Record, take fault: Fault) {
  @close_run()
  @file.problems.push(problem_with(@file.source, record, fault))
}

fn Reader.read(edit self, take record: Record) {
  claim @file.source == old @file.source and @file.direction == old @file.direction
  claim @file.unread == old @file.unread
  claim @accounts_for(old record)
  claim every kept: Record {
    if @has_segment(kept) { kept == old record or (old self).has_segment(kept) }
  }

  claim every earlier: Record {
    if (old self).accounts_for(earlier) { @accounts_for(earlier) }
  }

  @records_in_file += 1
  @records_in_batch += 1
  if record.kind() == :segment {
    @read_segment(Segment.parse(record)) catch e { @report_damage(e.record, e.fault) }
  } else {
    @read_frame(record) catch fault { @report_damage(record, fault) }
  }
}

fn Reader.read_frame(edit self, record: Record) {
  match record.kind() {
    some(:batch_header) => {
      @leave_batch(record)
      @is_in_batch = true
      @records_in_batch = 1
    }
    some(:batch_trailer) => @read_batch_trailer(record)
    some(:file_trailer) => {
      @leave_batch(record)
      @has_ended = true
      check_count(record.number(24, 29, "trailer's count"), @records_in_file)
    }
    else => fail Fault.unknown_record
  }

  // If a line break was lost, the records after this one are on its line.
  record.check_length()
}

// With no trailer, nothing has checked the batch's count.
fn Reader.leave_batch(edit self, next: Record) {
  @close_run()
  if @is_in_batch { @report_damage(next, :no_batch_trailer) }
}

fn Reader.read_segment(edit self, take segment: Segment) {
  @is_in_batch = true
  if edit @open_run is some(run) {
    if run.is_continued_by(segment) { return run.add(segment) }
    run.is_whole = segment.is_first() and segment.comes_right_after(run.last())
  }

  @close_run()
  @open_run = Run(segment)
}

fn Reader.read_batch_trailer(edit self, trailer: Record) {
  @is_in_batch = false
  batch = trailer.number(4, 7, "batch number")
  count = trailer.number(18, 23, "trailer's count")
  if edit @open_run is some(run) {
    // The count includes the batch's header and trailer.
    run.is_whole = batch == run.last().batch and count == run.last().sequence + 2
  }

  @close_run()
  check_count(count, @records_in_batch)
}

fn check_count(stated: Int, found: Int) {
  if stated != found { fail Fault.wrong_count(stated, found) }
}

fn Reader.close_run(edit self) {
  claim every record: Record { is_in(@runs, record) == (old self).has_segment(record) }

  if @open_run.take() is some(run) { @runs.push(run) }
}

pub fn problem_with(source: Source, record: Record, take fault: Fault) -> Problem {
  Problem { file: source.name, line: record.line, fault, slip: record.named_slip() }
}
