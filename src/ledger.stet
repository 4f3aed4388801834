// Gathers what all the files say about each slip.
import sha256
import ./answers { Answer }
import ./cnab
import ./history { History }
import ./problems { Fault, Problem }
import ./requests { Request }
import ./runs { Run }
import ./slip_id { SlipId }
import ./slips { Slip }
import ./tables { Tables }

data Entries {
  requests: List<Request> = [],
  answers: List<Answer> = [],
  problems: List<Problem> = [],
}

pub type Ledger {
  tables: Tables,
  entries: Map<SlipId, Entries> = Map(),
  problems: List<Problem> = [],
  names_by_digest: Map<[u8; 32], Text> = Map(),
}

// The slips are in order of their ids, and the problems in order of file and line.
pub data Reconciliation { slips: List<Slip>, problems: List<Problem> }

pub fn Ledger.new(take tables: Tables) -> Ledger { Ledger { tables } }

// Whatever can't be used becomes a problem, and the rest of the file still counts.
pub fn Ledger.add_file(edit self, name: Str, bytes: [u8]) {
  digest = sha256.sha256(bytes)
  if @names_by_digest.get(digest) is some(original) {
    return @report(Problem { file: name, line: 1, fault: :copy_of(original) })
  }

  @names_by_digest[digest] = name
  file = cnab.File.parse(name, bytes) catch fault {
    return @report(Problem { file: name, line: 1, fault })
  }

  for problem in file.problems { @report(problem) }
  for run in file.repeats { @set_aside(file, run, :repeated_sequence_number) }
  for run in file.runs {
    @add_run(file, run) catch fault { @set_aside(file, run, fault) }
  }
}

fn Ledger.set_aside(edit self, file: cnab.File, run: Run, take fault: Fault) {
  @report(cnab.problem_with(file.source, run.first().record, fault))
}

fn Ledger.add_run(edit self, file: cnab.File, run: Run) {
  match file.direction {
    :instructions => {
      request = Request.parse(run, file.source, @tables)
      edit entries = @entries.get_or_insert(request.slip, Entries {})
      entries.requests.push(request)
    }
    :returns => {
      answer = Answer.parse(run, file.source, @tables)
      edit entries = @entries.get_or_insert(answer.slip, Entries {})
      entries.answers.push(answer)
    }
  }
}

fn Ledger.report(edit self, take problem: Problem) { @problems.push(problem) }

pub fn Ledger.reconcile(take self) -> Reconciliation {
  Ledger { tables, entries, problems, .. } = take self
  var sorted_problems = problems, entries_by_slip = entries
  sorted_problems.sort_by(problem => (problem.file[..], problem.line))

  // A damaged record may have a garbled id, so it doesn't bring a slip into being by itself.
  for problem in sorted_problems {
    if problem.slip is some(id) and edit entries_by_slip.get(id) is some(found) {
      found.problems.push(problem)
    }
  }

  var slips = List<Slip>()
  for id, found in take entries_by_slip {
    history = History(take found.requests, take found.answers)
    slips.push(Slip(id, history, take found.problems, tables.calendar))
  }

  slips.sort_with((a, b) => a.id < b.id)
  Reconciliation { slips, problems: sorted_problems }
}
