// The frame of a CNAB 240 file: its header, its batches and their counts.
import ./calendar { Day }
import ./problems { Fault, Problem }
import ./records { Record }
import ./runs { Run, Segment }

pub type Direction = instructions | returns

// Sources sort in the order in which they were made.
pub data Source { created: Day, sequence: Int, time: Int, name: Text }

pub Source is Ordered

pub data Place { source: Frozen<Source>, line: Int }

pub fn Place.order(self) -> (Source, Int) { (@source, @line) }

// `repeats` has the runs that are left out because they repeat a sequence number.
pub data File {
  source: Frozen<Source>,
  direction: Direction,
  runs: List<Run> = [],
  repeats: List<Run> = [],
  problems: List<Problem> = [],
}

// The lines that aren't blank. Old systems end a file with Ctrl-Z.
fn split_records(bytes: [u8]) -> List<Record> {
  body = bytes.strip_prefix("\u{feff}") else bytes
  var records = List<Record>(), number = 0
  for line in body.split('\n') {
    number += 1
    if line.all(byte => byte.is_space() or byte == 0x1a) { continue }
    unmarked = line.strip_suffix("\u{1a}") else line
    records.push(Record(number, unmarked.strip_suffix("\r") else unmarked))
  }

  records
}

fn record_type(record: Record) -> u8? { record.columns.get(7) }

fn parse_header(name: Str, header: Record) -> File {
  if record_type(header) != '0' { fail Fault.no_header }
  header.check_length()
  direction: Direction = match header.field(143, 143)[0] {
    '1' => :instructions
    '2' => :returns
    else => fail Fault.bad_field("header's kind of file")
  }

  source = Source {
    created: header.day(144, "header's date"),
    time: header.number(152, 157, "header's time"),
    sequence: header.number(158, 163, "header's sequence number"),
    name,
  }

  File { source: Frozen.of(source), direction }
}

// `open_run` is the one that the next segment may continue. The counts include the current record.
type Reader {
  file: File,
  runs: List<Run> = [],
  open_run: Run? = none,
  records_in_file: Int = 1,
  records_in_batch: Int = 0,
  is_in_batch: Bool = false,
  has_ended: Bool = false,
}

// Fails only if the header can't be read. Any later damage goes in the file's `problems`.
pub fn File.parse(name: Str, bytes: [u8]) -> File {
  var records = split_records(bytes)
  if records.is_empty() { fail Fault.no_header }
  last_line = records[records.size - 1].line
  var reader = Reader { file: parse_header(name, records.remove(0)) }
  for record in take records {
    if reader.has_ended {
      reader.report(record.line, :after_trailer)
      break
    }

    reader.read(record)
  }

  reader.close_run()
  if not reader.has_ended { reader.report(last_line, :no_trailer) }
  (runs, repeats) = separate_repeats(take reader.runs)
  File { ..take reader.file, runs, repeats }
}

fn Reader.report(edit self, line: Int, take fault: Fault) {
  @file.problems.push(Problem { file: @file.source.name, line, fault })
}

fn Reader.report_damage(edit self, record: Record, take fault: Fault) {
  @close_run()
  @file.problems.push(problem_with(@file.source, record, fault))
}

fn Reader.read(edit self, take record: Record) {
  @records_in_file += 1
  @records_in_batch += 1
  if record_type(record) == '3' {
    @read_segment(Segment.parse(record)) catch e { @report_damage(e.record, e.fault) }
  } else {
    @read_frame(record) catch fault { @report_damage(record, fault) }
  }
}

fn Reader.read_frame(edit self, record: Record) {
  match record_type(record) {
    some('1') => {
      @leave_batch(record)
      @is_in_batch = true
      @records_in_batch = 1
    }
    some('5') => @read_batch_trailer(record)
    some('9') => {
      @leave_batch(record)
      @has_ended = true
      check_count(record.number(24, 29, "trailer's count"), @records_in_file)
    }
    else => fail Fault.unknown_record
  }

  // If a line break was lost, the records after this one are on its line.
  record.check_length()
}

// With no trailer, nothing has checked the batch's count.
fn Reader.leave_batch(edit self, next: Record) {
  @close_run()
  if @is_in_batch { @report_damage(next, :no_batch_trailer) }
}

fn Reader.read_segment(edit self, take segment: Segment) {
  @is_in_batch = true
  if edit @open_run is some(run) {
    if run.is_continued_by(segment) { return run.add(segment) }
    run.is_whole = segment.is_first() and segment.comes_right_after(run.last())
  }

  @close_run()
  @open_run = Run(segment)
}

fn Reader.read_batch_trailer(edit self, trailer: Record) {
  @is_in_batch = false
  batch = trailer.number(4, 7, "batch number")
  count = trailer.number(18, 23, "trailer's count")
  if edit @open_run is some(run) {
    // The count includes the batch's header and trailer.
    run.is_whole = batch == run.last().batch and count == run.last().sequence + 2
  }

  @close_run()
  check_count(count, @records_in_batch)
}

fn check_count(stated: Int, found: Int) {
  if stated != found { fail Fault.wrong_count(stated, found) }
}

fn Reader.close_run(edit self) {
  if @open_run.take() is some(run) { @runs.push(run) }
}

// Lines that were pasted twice would otherwise count as a second payment.
fn separate_repeats(take found: List<Run>) -> (List<Run>, List<Run>) {
  // In an undamaged file the numbers only rise, which is much quicker to see.
  if every i in 1..found.size { found[i - 1].last().number() < found[i].first().number() } {
    return (found, [])
  }

  var runs = List<Run>(), repeats = List<Run>(), seen = Set<(Int, Int)>()
  for run in take found {
    is_repeat = run.segments.any(segment => seen.has(segment.number()))
    for segment in run.segments { seen.add(segment.number()) }
    if is_repeat { repeats.push(run) } else { runs.push(run) }
  }

  (runs, repeats)
}

pub fn problem_with(source: Source, record: Record, take fault: Fault) -> Problem {
  Problem { file: source.name, line: record.line, fault, slip: record.named_slip() }
}
