// Records that are damaged or left unread.
import server/scenarios { CommandResult, run_command, write_file }
import ../main { with_example }
import ../samples { file_lines, joined, put, q, t, u }
import ./fixtures {
  answer, instruction, lines_of, open_slips, paid_on_time, registration, sheet_of, text_of,
  two_payments, usual_charges, usual_due, with_small_tables, write_cnab,
}

test "the report words each kind of payment, and each problem" with scenarios {
  var segments = List<Text>()
  for number in ["101", "104", "106"] {
    segments += [t("06", number, "2026-03-10", 0), u("06", "2026-03-09", 100_050)]
  }

  segments += [t("45", "101", "2026-03-10", 0), u("45", "2026-03-09", 0), q("ANA")]
  with_example(() => {
    write_file("a.ret", joined(file_lines(2, "2026-03-10", segments)[..12]))
    printed =
      run_command("-t tables 0302.rem 0303.ret 0305.rem 0306.ret a.ret a.ret report.txt").stdout
    expect printed.contains("101 ANA LIMA: overpaid by 0.50\n")
    expect printed.contains("104 CARLA MENDES: paid after cancellation\n")
    expect printed.contains("nothing, since the slip had been cancelled. Paid: 1000.50.\n")
    expect printed.contains("106 RUI COSTA: paid on unknown terms\n")
    expect printed.contains("unknown, since no registration had been confirmed. Paid: 1000.50.\n")
    expect printed.contains("""
      Problems in the files
        a.ret:1: the file is a copy of a.ret
        a.ret:9: code 45 isn't in the tables (slip 001/1234/56789/101)
        a.ret:11: segment Q doesn't belong here
        a.ret:12: the file ends without its trailer, so records may be missing
        report.txt:1: the file doesn't begin with a CNAB 240 header
      """)
  })
}

test "the report on a lost R, a pair that's pasted twice and an unknown code" with scenarios {
  with_small_tables(() => {
    open_slips(1)
    write_cnab("a.rem", "2026-03-02", 1, [registration(1), registration(2)])
    asked = lines_of("a.rem")
    write_file("a.rem", joined(asked[..7] + asked[8..]))
    write_cnab("c.ret", usual_due, 2, [
      answer("06", 1, usual_due, 100_000),
      answer("45", 1, usual_due),
    ])
    paying = lines_of("c.ret")
    write_file("c.ret", joined(paying[..4] + paying[2..]))
    expect run_command("-t t a.rem b.ret c.ret") == CommandResult {
      exit_code: 1,
      stdout: """
        001/1234/56789/1 PAYER 1: paid
          2026-03-02 sent a.rem:3 01 Entrada (1000.00 due 2026-03-10; {usual_charges}), confirmed by b.ret:3
          2026-03-03 bank b.ret:3 02 Entrada confirmada
          2026-03-10 bank c.ret:3 06 Liquidacao (paid 1000.00)
          Owed on 2026-03-10: 1000.00. Paid: 1000.00.
          Review: some of its records were set aside.

        Problems in the files
          a.rem:6: the next record is damaged or missing, and may be this one's R (slip 001/1234/56789/2)
          a.rem:8: the trailer counts 8 records, but there are 7
          a.rem:9: the trailer counts 10 records, but there are 9
          c.ret:5: an earlier record of this batch has the same sequence number (slip 001/1234/56789/1)
          c.ret:7: code 45 isn't in the tables (slip 001/1234/56789/1)
          c.ret:9: the trailer counts 6 records, but there are 8
          c.ret:10: the trailer counts 8 records, but there are 10

        Slips: 1
          paid: 1
        Underpaid in all: 0.00
        Unanswered instructions: 0
        Slips to review: 1
        Problems in the files: 7

        """,
    }
  })
}

test "a slip is marked if it's named in lines that weren't read" with scenarios {
  with_small_tables(() => {
    open_slips(4)
    paying = [1, 9].map(number => answer("06", number, "2026-03-09", 100_000))
    second = file_lines(2, "2026-03-09", paying.join([]), 2)
    write_file("b.ret", text_of("b.ret") + joined(second))

    var damaged = file_lines(2, "2026-03-10", answer("06", 2, "2026-03-10", 100_000), 3)
    damaged[0].truncate(163)
    write_file("c.ret", joined(damaged))
    for name in ["d.ret", "e.ret"] {
      write_cnab(name, "2026-03-11", 4, [answer("06", 3, "2026-03-10", 100_000)])
    }

    expect run_command("-t t --csv a.rem b.ret c.ret d.ret e.ret") == CommandResult {
      exit_code: 1,
      stdout: sheet_of([
        "open,1000.00,2026-03-10,,,,,,,records_set_aside",
        "open,1000.00,2026-03-10,,,,,,,records_set_aside",
        "paid,1000.00,2026-03-10,2026-03-10,1000.00,1000.00,,,,",
        "open,1000.00,2026-03-10,,,,,,,",
      ]),
      stderr: """
        reconcile: b.ret:13: the file goes on after its trailer, and the rest wasn't read
        reconcile: c.ret:1: a record has 163 characters, and not 240
        reconcile: e.ret:1: the file is a copy of d.ret

        """,
    }
  })
}

test "a bad letter is reported at its own line, and loses nothing before it" with scenarios {
  with_small_tables(() => {
    open_slips(4)
    var asked = List.filled_by(4, i => registration(i + 1))
    var paying = [1, 2].map(number => answer("06", number, usual_due, 100_000))
    asked[3][0] = put(asked[3][0], 14, "?")
    paying[1][0] = put(paying[1][0], 14, "?")
    write_cnab("a.rem", "2026-03-02", 1, asked)
    write_cnab("0310.ret", "2026-03-10", 2, paying)
    unpaid = "open,1000.00,2026-03-10,,,,,,,"
    expect run_command("-t t --csv a.rem b.ret 0310.ret") == CommandResult {
      exit_code: 1,
      stdout: sheet_of([paid_on_time, unpaid, unpaid])
        + joined(["1,1234,56789,4,,unknown_terms,,,,,,,,,unmatched_answer"]),
      stderr: """
        reconcile: 0310.ret:5: the segment's letter isn't valid
        reconcile: 0310.ret:6: segment U is missing its partner
        reconcile: a.rem:12: the segment's letter isn't valid
        reconcile: a.rem:13: segment Q is missing its partner

        """,
    }
  })
}

test "a T that has become a U doesn't lose the payment before it" with scenarios {
  with_small_tables(() => {
    open_slips(2)
    var paying = two_payments()
    paying[1][0] = put(paying[1][0], 14, "U")
    write_cnab("0319.ret", "2026-03-19", 2, paying)
    expect run_command("-t t --csv a.rem b.ret 0319.ret") == CommandResult {
      exit_code: 1,
      stdout: sheet_of([paid_on_time, "open,1000.00,2026-03-10,,,,,,,"]),
      stderr: "reconcile: 0319.ret:5: segment U is missing its partner\n",
    }
  })
}

test "a P that has become a U sets aside the instruction before it, and marks its slip"
    with scenarios {
  with_small_tables(() => {
    open_slips(4)
    var asked = [3, 4].map(number => instruction("06", number, "2026-03-20"))
    var paying = [1, 2].map(number => answer("06", number, usual_due, 100_000))
    asked[1][0] = put(asked[1][0], 14, "U")
    paying[1][0] = put(paying[1][0], 14, "U")
    write_cnab("c.rem", "2026-03-04", 2, asked)
    write_cnab("d.ret", usual_due, 2, paying)
    expect run_command("-t t --csv a.rem b.ret c.rem d.ret") == CommandResult {
      exit_code: 1,
      stdout: sheet_of([
        "paid,1000.00,2026-03-10,2026-03-10,1000.00,1000.00,,,,",
        "open,1000.00,2026-03-10,,,,,,,",
        "open,1000.00,2026-03-10,,,,,,,records_set_aside",
        "open,1000.00,2026-03-10,,,,,,,",
      ]),
      stderr: """
        reconcile: c.rem:3: segment U doesn't belong here (slip 001/1234/56789/3)
        reconcile: d.ret:5: segment U is missing its partner

        """,
    }
  })
}
