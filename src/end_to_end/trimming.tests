// Files that have lost their trailing blanks, and may have been cut short too.
import server/scenarios { CommandResult, run_command, write_file }
import ../samples { clause, joined, p, put, q, segment, trimmed }
import ./fixtures {
  answer, lines_of, open_slips, paid_late, paid_on_time, registration, sheet_of, text_of, trim_file,
  two_payments, usual_due, with_small_tables, write_cnab,
}

const payment_set_aside = "open,1000.00,2026-03-10,,,,,,,records_set_aside"

test "the reports are the same whichever files are trimmed" with scenarios {
  with_small_tables(() => {
    open_slips(2)
    write_cnab("c.ret", "2026-03-19", 2, two_payments())
    report = run_command("-t t a.rem b.ret c.ret")
    for name in ["a.rem", "b.ret", "c.ret"] {
      if each(true, false) { trim_file(name) }
    }

    expect run_command("-t t a.rem b.ret c.ret") == report
    expect run_command("-t t --csv a.rem b.ret c.ret")
      == CommandResult { stdout: sheet_of([paid_on_time, paid_late]) }
  })
}

test "a trimmed record's last fields are empty" with scenarios {
  with_small_tables(() => {
    // Each R ends after a discount, with no fine.
    asked = [1, 2].map(number => [
      p("01", "{number}", usual_due, 100_000),
      q("PAYER {number}"),
      put(segment("R", "01"), 18, clause(1, "2026-03-05", 5_000)),
    ])

    open_slips(2)
    write_cnab("a.rem", "2026-03-02", 1, asked.map(run => copy run[..]))
    write_cnab("c.ret", "2026-03-19", 2, [
      answer("06", 1, "2026-03-05", 95_000),
      answer("06", 2, "2026-03-18", 100_000),
    ])
    for name in ["a.rem", "b.ret", "c.ret"] { write_file(name, trimmed(text_of(name)).trim_end()) }

    expect run_command("-t t --csv a.rem b.ret c.ret") == CommandResult {
      stdout: sheet_of([
        "paid,1000.00,2026-03-10,2026-03-05,950.00,950.00,,,,",
        "paid,1000.00,2026-03-10,2026-03-18,1000.00,1000.00,,,,",
      ]),
    }
  })
}

test "a lone T and a long U are damaged in a trimmed file, and a short U in any other"
    with scenarios {
  with_small_tables(() => {
    open_slips(2)
    for name in ["a.rem", "b.ret"] { trim_file(name) }
    [first_t, first_u] = two_payments()[0] else panic("it's a pair")
    cases: List<(List<Text>, Bool, Str)> = [
      ([first_t], true, "segment T is missing its partner"),
      ([first_t, first_u + "X"], true, "a record has 241 characters, and not 240"),
      ([first_t, first_u[..145] + "00000000"], false, "a record has 153 characters, and not 240"),
    ]

    (damaged, is_trimmed, message) = each(cases)
    write_cnab("c.ret", "2026-03-19", 2, [damaged, two_payments()[1]])
    if is_trimmed { trim_file("c.ret") }
    expect run_command("-t t --csv a.rem b.ret c.ret") == CommandResult {
      exit_code: 1,
      stdout: sheet_of([payment_set_aside, paid_late]),
      stderr: "reconcile: c.ret:3: {message} (slip 001/1234/56789/1)\n",
    }
  })
}

test "a trimmed file with no trailers is read to its last record" with scenarios {
  with_small_tables(() => {
    open_slips(2)
    write_cnab("a.rem", "2026-03-02", 1, [registration(1), registration(2)])
    asked = lines_of("a.rem")
    write_cnab("c.ret", "2026-03-19", 2, two_payments())
    paying = lines_of("c.ret")
    ending = each("", "\r\n")
    write_file("a.rem", trimmed(joined(asked[..8])).trim_end() + ending)
    write_file("c.ret", trimmed(joined(paying[..6])).trim_end() + ending)
    expect run_command("-t t --csv a.rem b.ret c.ret") == CommandResult {
      exit_code: 1,
      stdout: sheet_of([paid_on_time, paid_late]),
      stderr: """
        reconcile: a.rem:8: the file ends without its trailer, so records may be missing
        reconcile: c.ret:6: the file ends without its trailer, so records may be missing

        """,
    }
  })
}

test "a trimmed file that's cut before a fine doesn't register the slip without it" with scenarios {
  with_small_tables(() => {
    open_slips(1)
    write_cnab("a.rem", "2026-03-02", 1, [registration(1)])
    asked = lines_of("a.rem")
    write_file("a.rem", trimmed(joined(asked[..4])) + asked[4][..17] + each("", "\r\n"))
    result = run_command("-t t a.rem b.ret")
    expect result.stdout.starts_with("001/1234/56789/1: unknown terms\n")
    expect result.stdout.contains("a.rem:3: a record has 17 characters, and not 240")
  })
}

test "a T that's cut within its slip's number marks no other slip" with scenarios {
  with_small_tables(() => {
    open_slips(1)
    write_cnab("c.ret", "2026-03-19", 2, [answer("06", 12, usual_due, 100_000)])
    paying = lines_of("c.ret")
    write_file("c.ret", trimmed(joined(paying[..2])) + paying[2][..38])
    expect run_command("-t t --csv a.rem b.ret c.ret").stdout
      == sheet_of(["open,1000.00,2026-03-10,,,,,,,"])
  })
}
