// Gathers what all the files say about each slip.
import ./answers { Answer }
import ./calendar { Day }
import ./cnab
import ./copies
import ./entries {
  Entries, build_slips, entries_until, hand_to_slips, has_a_slip_for_each, is_worked_out,
}
import ./lines { split_records }
import ./problems { Fault, Problem }
import ./records { Record }
import ./requests { Request }
import ./runs { Run }
import ./slip_id { SlipId }
import ./slips { Slip }
import ./tables { Tables }

// `unread` has a problem for each P or T that wasn't read. Those only mark their slips, since
// `problems` has one for all of a file's unread lines.
pub type Ledger {
  tables: Tables,
  entries: Map<SlipId, Entries> = Map(),
  problems: List<Problem> = [],
  unread: List<Problem> = [],
  names_by_digest: Map<[u8; 32], Text> = Map(),
}

// The slips are in order of their ids, and the problems in order of file and line.
pub data Reconciliation { slips: List<Slip>, problems: List<Problem>, as_of: Day? }

pub fn Ledger.new(take tables: Tables) -> Ledger { Ledger { tables } }

spec fn Ledger.has_request(self, request: Request) -> Bool {
  @entries.get(request.slip) is some(found) and found.requests.has(request)
}

spec fn Ledger.has_answer(self, answer: Answer) -> Bool {
  @entries.get(answer.slip) is some(found) and found.answers.has(answer)
}

// How many requests, answers and problems it holds.
spec fn Ledger.size(self) -> Int {
  @problems.size + @entries.values().sum(found => found.requests.size + found.answers.size)
}

spec fn Ledger.keeps_all_of(self, earlier: Ledger) -> Bool {
  identical(@tables, earlier.tables)
    and earlier.problems.is_prefix_of(@problems)
    and earlier.unread.is_prefix_of(@unread)
    and (every request: Request {
      if earlier.has_request(request) { @has_request(request) }
    })
    and every answer: Answer {
      if earlier.has_answer(answer) { @has_answer(answer) }
    }
}

spec fn Ledger.reports(self, file: cnab.File, run: Run) -> Bool {
  cnab.is_reported(@problems, file.source.name, run.first().record)
}

// Says that the run is filed under its slip if it can be read, and is reported if it can't.
spec fn Ledger.accounts_for(self, file: cnab.File, run: Run) -> Bool {
  match file.direction {
    :instructions => if Request.parse(run, file.source, @tables) returns request {
      @has_request(request)
    } else {
      @reports(file, run)
    }
    :returns => if Answer.parse(run, file.source, @tables) returns answer {
      @has_answer(answer)
    } else {
      @reports(file, run)
    }
  }
}

spec fn Ledger.marks_slips_of(self, name: Str, records: [Record]) -> Bool {
  every record in records {
    record.named_slip() is none or cnab.is_reported(@unread, name, record)
  }
}

// Whatever can't be used becomes a problem, and the rest of the file still counts.
pub fn Ledger.add_file(edit self, name: Str, bytes: [u8]) {
  spec is_new = not (old @names_by_digest).has(copies.digest(bytes))
  claim @keeps_all_of(old self)
  claim every digest: [u8; 32] {
    @names_by_digest.has(digest)
      == ((old @names_by_digest).has(digest) or digest == copies.digest(bytes))
  }

  // Each run and each problem is entered once. A copy, or a file with no header, is one problem.
  claim if is_new and cnab.File.parse(name, bytes) returns parsed {
    (every problem in parsed.problems { @problems.has(problem) })
      and (every run in parsed.repeats { @reports(parsed, run) })
      and (every run in parsed.runs { @accounts_for(parsed, run) })
      and @size()
        == (old self).size() + parsed.problems.size + parsed.repeats.size + parsed.runs.size
  } else {
    @problems.last()?.file == name
      and @problems.size == old @problems.size + 1
      and identical(@entries, old @entries)
  }

  // Each P or T that isn't read marks its slip, unless it's in a copy.
  claim if not is_new {
    @unread == old @unread and @problems.last() is some(problem) and problem.slip is none
  } else if cnab.File.parse(name, bytes) returns parsed {
    @marks_slips_of(name, parsed.unread)
  } else {
    @marks_slips_of(name, split_records(bytes))
  }

  digest = copies.digest(bytes)
  if @names_by_digest.get(digest) is some(original) {
    return @report(Problem { file: name, line: 1, fault: :copy_of(original) })
  }

  @names_by_digest[digest] = name
  file = cnab.File.parse(name, bytes) catch fault {
    @leave_unread(name, split_records(bytes), fault)
    return @report(Problem { file: name, line: 1, fault })
  }

  @leave_unread(name, file.unread, :after_trailer)
  @add_parsed(file)
}

fn Ledger.leave_unread(edit self, name: Str, records: [Record], fault: Fault) {
  claim @marks_slips_of(name, records) and (old @unread).is_prefix_of(@unread)
  claim identical(self, Ledger { ..old self, unread: @unread })

  for record in records {
    slip = record.named_slip() else continue
    @unread.push(Problem { file: name, line: record.line, fault, slip })
  }
}

fn Ledger.add_parsed(edit self, file: cnab.File) {
  claim @keeps_all_of(old self) and identical(@names_by_digest, old @names_by_digest)
  claim every problem in file.problems { @problems.has(problem) }
  claim every run in file.repeats { @reports(file, run) }
  claim every run in file.runs { @accounts_for(file, run) }
  claim @size() == (old self).size() + file.problems.size + file.repeats.size + file.runs.size

  @problems.extend(file.problems)
  spec with_problems = self
  for at, run in file.repeats {
    invariant @keeps_all_of(with_problems) and @size() == with_problems.size() + at
    invariant every done in file.repeats[..at] { @reports(file, done) }

    @set_aside(file, run, :repeated_sequence_number)
  }

  spec with_repeats = self
  for at, run in file.runs {
    invariant @keeps_all_of(with_repeats) and @size() == with_repeats.size() + at
    invariant every done in file.runs[..at] { @accounts_for(file, done) }

    @add_or_set_aside(file, run)
  }
}

fn Ledger.add_or_set_aside(edit self, file: cnab.File, run: Run) {
  claim @keeps_all_of(old self) and @size() == (old self).size() + 1 and @accounts_for(file, run)

  @add_run(file, run) catch fault { @set_aside(file, run, fault) }
}

fn Ledger.set_aside(edit self, file: cnab.File, run: Run, take fault: Fault) {
  @report(cnab.problem_with(file.source, run.first().record, fault))
}

fn Ledger.add_run(edit self, file: cnab.File, run: Run) {
  match file.direction {
    :instructions => {
      request = Request.parse(run, file.source, @tables)
      edit entries = @entries.get_or_insert(request.slip, Entries {})
      entries.requests.push(request)
    }
    :returns => {
      answer = Answer.parse(run, file.source, @tables)
      edit entries = @entries.get_or_insert(answer.slip, Entries {})
      entries.answers.push(answer)
    }
  }
}

fn Ledger.report(edit self, take problem: Problem) { @problems.push(problem) }

pub fn Ledger.reconcile(take self, as_of: Day? = none) -> Reconciliation {
  claim is_permutation(result.problems, old @problems) and result.as_of == as_of
  claim has_a_slip_for_each(result.slips, entries_until(old @entries, as_of))
  claim every slip in result.slips { is_worked_out(slip, old @tables.calendar, as_of) }
  claim every slip in result.slips {
    every problem in result.problems + old @unread {
      if problem.slip == slip.id { slip.problems.has(problem) }
    }
  }

  Ledger { tables, entries, problems, unread, .. } = take self
  var sorted_problems = problems, entries_by_slip = entries_until(entries, as_of)
  sorted_problems.sort_by(problem => (problem.file[..], problem.line))
  hand_to_slips(edit entries_by_slip, sorted_problems + unread)
  slips = build_slips(entries_by_slip, tables.calendar, as_of)
  Reconciliation { slips, problems: sorted_problems, as_of }
}
