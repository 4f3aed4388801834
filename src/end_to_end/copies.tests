// Files that repeat all or a part of another.
import server/scenarios { CommandResult, run_command, write_file }
import ../samples { joined }
import ./fixtures {
  answer, lines_of, open_slips, paid_late, paid_on_time, rebate, registration, sheet_of, trim_file,
  two_payments, usual_due, with_balance, with_small_tables, write_cnab,
}

test "of a file and its trimmed copy, the later by name is skipped" with scenarios {
  with_small_tables(() => {
    open_slips(2)
    for name in ["c.ret", "d.ret"] { write_cnab(name, "2026-03-19", 2, two_payments()) }
    trim_file(each("c.ret", "d.ret"))
    expect run_command("-t t --csv a.rem b.ret c.ret d.ret") == CommandResult {
      exit_code: 1,
      stdout: sheet_of([paid_on_time, paid_late]),
      stderr: "reconcile: d.ret:1: the file is a copy of c.ret\n",
    }
  })
}

test "a payment in a second file counts only if a detail differs, and is marked either way"
    with scenarios {
  with_small_tables(() => {
    open_slips(4)
    halves = [1, 2, 3, 3, 4].map(number => answer("06", number, usual_due, 50_000))
    write_cnab("c.ret", usual_due, 2, halves + [answer("09", 4, usual_due, reasons: "09")])
    write_cnab("d.ret", "2026-03-12", 3, [
      halves[0],
      answer("06", 2, usual_due, 50_000, reasons: "09"),
      halves[4],
      answer("44", 4, "2026-03-12", 50_000),
      answer("44", 4, "2026-03-12", 700),
    ])
    first_three = sheet_of(
      [
        "underpaid,1000.00,2026-03-10,2026-03-10,1000.00,500.00,500.00,,,repeated_answer,525.33,92",
        "paid,1000.00,2026-03-10,2026-03-10,1000.00,1000.00,,,,similar_payments,0.00,",
        "paid,1000.00,2026-03-10,2026-03-10,1000.00,1000.00,,,,,0.00,",
      ],
      with_balance,
    )

    // A row with a semicolon has its cells in quotes.
    fourth = "1,1234,56789,4,PAYER 4,open,1000.00,2026-03-10,,,,,,,"
      + "repeated_answer; reversal_in_doubt; write_off_in_doubt,1050.67,92"
    expect run_command("-t t --csv --as-of 2026-06-10 a.rem b.ret c.ret d.ret") == CommandResult {
      stdout: first_three + joined(["\"" + fourth.replace(",", "\",\"") + "\""]),
    }
  })
}

test "an edited file repeats its original, but one with another header doesn't" with scenarios {
  with_small_tables(() => {
    write_cnab("a.rem", "2026-03-02", 1, [registration(1), registration(2), registration(3)])
    write_cnab("a2.rem", "2026-03-02", 1, [registration(4), registration(2), registration(1)])
    write_cnab("a3.rem", "2026-03-02", 2, [registration(3)])
    write_cnab("b.ret", "2026-03-03", 1, [
      answer("02", 1, "2026-03-03"),
      answer("02", 3, "2026-03-03"),
    ])
    expect run_command("-t t --csv a.rem a2.rem a3.rem b.ret") == CommandResult {
      stdout: sheet_of([
        "open,1000.00,2026-03-10,,,,,,,",
        "awaiting_registration,,,,,,,,register at a.rem:6,",
        "open,1000.00,2026-03-10,,,,,,register at a3.rem:3,",
        "awaiting_registration,,,,,,,,register at a2.rem:3,",
      ]),
    }
  })
}

test "a cut-short copy doesn't take the confirmation of a later rebate" with scenarios {
  with_small_tables(() => {
    open_slips(2)
    write_cnab("c.rem", "2026-03-04", 2, [rebate(1, 5_000), rebate(2, 5_000)])
    whole = lines_of("c.rem")
    write_file("c2.rem", joined(whole[..3]))
    write_cnab("d.ret", "2026-03-05", 2, [answer("12", 1, "2026-03-05")])
    write_cnab("e.rem", "2026-03-06", 3, [rebate(1, 10_000)])
    write_cnab("f.ret", "2026-03-10", 3, [
      answer("12", 1, "2026-03-09"),
      answer("06", 1, "2026-03-10", 90_000),
    ])
    files = "a.rem b.ret c.rem c2.rem d.ret e.rem f.ret"
    expect run_command("-t t --csv {files}") == CommandResult {
      exit_code: 1,
      stdout: sheet_of([
        "paid,1000.00,2026-03-10,2026-03-10,900.00,900.00,,,,",
        "open,1000.00,2026-03-10,,,,,,grant_rebate at c.rem:4,",
      ]),
      stderr: "reconcile: c2.rem:3: the file ends without its trailer, so records may be missing\n",
    }

    expect run_command("-t t {files}").stdout.contains("""
        2026-03-04 sent c.rem:3 04 Abatimento (rebate 50.00), confirmed by d.ret:3
        2026-03-04 sent c2.rem:3 04 Abatimento (rebate 50.00), a repeat that isn't counted
        2026-03-05 bank d.ret:3 12 Abatimento confirmado
      """)
  })
}

test "a cut-short copy doesn't move its original ahead of another file with that header"
    with scenarios {
  with_small_tables(() => {
    open_slips(1)
    write_cnab("d.rem", "2026-03-04", 2, [rebate(1, 5_000)])
    write_cnab("e.rem", "2026-03-04", 2, [rebate(1, 10_000)])
    whole = lines_of("e.rem")
    write_file("c.rem", joined(whole[..3]))
    write_cnab("f.ret", "2026-03-10", 2, [
      answer("12", 1, "2026-03-05"),
      answer("12", 1, "2026-03-05"),
      answer("06", 1, "2026-03-10", 90_000),
    ])
    expect run_command("-t t --csv a.rem b.ret d.rem e.rem f.ret {each("", "c.rem")}".trim()).stdout
      == sheet_of(["paid,1000.00,2026-03-10,2026-03-10,900.00,900.00,,,,"])
  })
}
