// The position at the end of a given day.
import server/scenarios { CommandResult, run_command }
import ../samples { clause, joined, t }
import ./fixtures {
  answer, instruction, open_slips, rebate, registration, sheet_of, usual_charges, usual_due,
  with_balance, with_small_tables, write_cnab,
}

test "the as-of day has to be a date" with scenarios {
  with_small_tables(() => {
    open_slips(1)
    date = each("2026-02-30", "2026-6-10", "10/06/2026", "2026-06-10T00:00:00Z", "today")
    result = run_command("-t t --csv --as-of {date} a.rem b.ret")
    expect result.exit_code == 2 and result.stdout == "" and result.stderr.contains("--as-of")
  })
}

test "the CSV as of a day has balances, and nothing from later but the problems" with scenarios {
  with_small_tables(() => {
    sunday = "2026-03-15"
    extended = "2026-03-31"
    write_cnab("0302.rem", "2026-03-02", 1, [1, 2, 3, 4, 5, 7, 8].map(number => {
      registration(number, if number == 3 { sunday } else { usual_due })
    }))

    write_cnab("0303.ret", "2026-03-03", 2, [1, 2, 3, 4, 7, 8].map(number => {
      answer("02", number, "2026-03-03", due: if number == 3 { sunday } else { usual_due })
    }))

    write_cnab("0310.ret", "2026-03-10", 3, [
      answer("06", 1, "2026-03-10", 100_000),
      answer("06", 4, "2026-03-10", 40_000),
      answer("06", 7, "2026-03-10", 40_000),
    ])
    write_cnab("0313.rem", "2026-03-13", 4, [instruction("02", 4), rebate(7, 70_000)])
    write_cnab("0316.rem", "2026-03-16", 5, [instruction("06", 2, extended)])
    write_cnab("0316.ret", "2026-03-16", 6, [
      answer("09", 4, "2026-03-16"),
      answer("12", 7, "2026-03-16"),
      answer("06", 8, "2026-03-16", 40_000),
    ])
    write_cnab("0317.rem", "2026-03-17", 7, [registration(6, extended)])
    write_cnab("0318.ret", "2026-03-18", 8, [
      answer("44", 1, "2026-03-18", 100_000),
      answer("14", 2, "2026-03-18", due: extended),
      answer("06", 3, "2026-03-18", 100_000, sunday),
      answer("02", 5, "2026-03-18"),
      answer("02", 6, "2026-03-18", due: extended),
      [t("06", "9", usual_due, 100_000)],
    ])
    files = "0302.rem 0303.ret 0310.ret 0313.rem 0316.rem 0316.ret 0317.rem 0318.ret"
    first_five = sheet_of(
      [
        "paid,1000.00,2026-03-10,2026-03-10,1000.00,1000.00,,,,,0.00,",
        "open,1000.00,2026-03-10,,,,,,change_due_date at 0316.rem:3,,1022.00,6",
        "open,1000.00,2026-03-15,,,,,,,,1000.00,",
        "underpaid,1000.00,2026-03-10,2026-03-10,1000.00,400.00,600.00,,,,0.00,",
        "awaiting_registration,,,,,,,,register at 0302.rem:15,,,",
      ],
      with_balance,
    )
    expect run_command("-t t --csv --as-of 2026-03-16 {files}") == CommandResult {
      exit_code: 1,
      stdout: first_five + joined([
        "1,1234,56789,7,PAYER 7,underpaid,1000.00,2026-03-10,2026-03-10,1000.00,400.00,600.00,,,,"
          + "0.00,",
        "1,1234,56789,8,PAYER 8,underpaid,1000.00,2026-03-10,2026-03-16,1022.00,400.00,622.00,,,,"
          + "622.00,6",
      ]),
      stderr: "reconcile: 0318.ret:13: segment T is missing its partner (slip 001/1234/56789/9)\n",
    }
  })
}

test "the report as of a day has each balance, and totals by lateness" with scenarios {
  with_small_tables(() => {
    dues = [usual_due, "2026-06-10", "2026-06-09", "2026-05-11", "2026-03-12", usual_due]
    write_cnab("0302.rem", "2026-03-02", 1, List.filled_by(6, i => {
      registration(i + 1, dues[i], discount: if i == 1 { clause(2, "", 500) } else { "" })
    }))

    write_cnab(
      "0303.ret",
      "2026-03-03",
      2,
      List.filled_by(6, i => answer("02", i + 1, "2026-03-03", due: dues[i])),
    )
    write_cnab("0310.ret", "2026-03-10", 3, [
      answer("06", 1, usual_due, 50_000),
      answer("06", 6, usual_due, 100_000),
    ])
    write_cnab("0512.ret", "2026-05-12", 4, [answer("06", 4, "2026-05-12", 100_000, dues[3])])
    files = "0302.rem 0303.ret 0310.ret 0512.ret"
    expect run_command("-t t --as-of 2026-06-10 {files}") == CommandResult {
      stdout: """
        001/1234/56789/1 PAYER 1: underpaid by 500.00
          2026-03-02 sent 0302.rem:3 01 Entrada (1000.00 due 2026-03-10; {usual_charges}), confirmed by 0303.ret:3
          2026-03-03 bank 0303.ret:3 02 Entrada confirmada
          2026-03-10 bank 0310.ret:3 06 Liquidacao (paid 500.00)
          Owed on 2026-03-10: 1000.00. Paid: 500.00.
          Balance on 2026-06-10: 1000.00 + fine 10.00 + interest 15.33 - paid 500.00 = 525.33, 92 days late.

        001/1234/56789/2 PAYER 2: open
          2026-03-02 sent 0302.rem:6 01 Entrada (1000.00 due 2026-06-10; discount 5.00% until due; {usual_charges}), confirmed by 0303.ret:5
          2026-03-03 bank 0303.ret:5 02 Entrada confirmada
          Terms in force: 1000.00 due 2026-06-10; discount 5.00% until due; {usual_charges}.
          Balance on 2026-06-10: 1000.00 - discount 50.00 = 950.00.

        001/1234/56789/3 PAYER 3: open
          2026-03-02 sent 0302.rem:9 01 Entrada (1000.00 due 2026-06-09; {usual_charges}), confirmed by 0303.ret:7
          2026-03-03 bank 0303.ret:7 02 Entrada confirmada
          Terms in force: 1000.00 due 2026-06-09; {usual_charges}.
          Balance on 2026-06-10: 1000.00 + fine 20.00 + interest 0.33 = 1020.33, 1 day late.

        001/1234/56789/4 PAYER 4: underpaid by 20.33
          2026-03-02 sent 0302.rem:12 01 Entrada (1000.00 due 2026-05-11; {usual_charges}), confirmed by 0303.ret:9
          2026-03-03 bank 0303.ret:9 02 Entrada confirmada
          2026-05-12 bank 0512.ret:3 06 Liquidacao (paid 1000.00)
          Owed on 2026-05-12: 1000.00 + fine 20.00 + interest 0.33 = 1020.33. Paid: 1000.00.
          Balance on 2026-06-10: 1000.00 + fine 20.00 + interest 0.33 - paid 1000.00 = 20.33, 30 days late.

        001/1234/56789/5 PAYER 5: open
          2026-03-02 sent 0302.rem:15 01 Entrada (1000.00 due 2026-03-12; {usual_charges}), confirmed by 0303.ret:11
          2026-03-03 bank 0303.ret:11 02 Entrada confirmada
          Terms in force: 1000.00 due 2026-03-12; {usual_charges}.
          Balance on 2026-06-10: 1000.00 + fine 20.00 + interest 30.00 = 1050.00, 90 days late.

        001/1234/56789/6 PAYER 6: paid
          2026-03-02 sent 0302.rem:18 01 Entrada (1000.00 due 2026-03-10; {usual_charges}), confirmed by 0303.ret:13
          2026-03-03 bank 0303.ret:13 02 Entrada confirmada
          2026-03-10 bank 0310.ret:5 06 Liquidacao (paid 1000.00)
          Owed on 2026-03-10: 1000.00. Paid: 1000.00.

        Slips: 6
          open: 3
          paid: 1
          underpaid: 2
        Underpaid in all: 520.33
        Balance on 2026-06-10: 3565.99
          not late: 950.00
          1 to 30 days late: 1040.66
          31 to 60 days late: 0.00
          61 to 90 days late: 1050.00
          over 90 days late: 525.33
        Unanswered instructions: 0
        Slips to review: 0
        Problems in the files: 0

        """,
    }
  })
}

test "the totals and the columns are there even if no slip is" with scenarios {
  with_small_tables(() => {
    open_slips(1)
    expect run_command("-t t --csv --as-of 2026-03-01 a.rem b.ret").stdout
      == sheet_of([], with_balance)
    expect run_command("-t t --as-of 2026-03-01 a.rem b.ret").stdout.starts_with("""
      Slips: 0
      Underpaid in all: 0.00
      Balance on 2026-03-01: 0.00
        not late: 0.00
        1 to 30 days late: 0.00
        31 to 60 days late: 0.00
        61 to 90 days late: 0.00
        over 90 days late: 0.00
      Unanswered instructions: 0
      """)
  })
}

test "a balance that isn't fixed is marked if the as-of day's holidays aren't known"
    with scenarios {
  with_small_tables(() => {
    open_slips(4)
    write_cnab("0310.ret", "2026-03-10", 3, [
      answer("06", 3, usual_due, 50_000),
      answer("06", 4, usual_due, 100_000),
    ])
    write_cnab("0318.ret", "2026-03-18", 4, [
      answer("06", 2, "2026-03-18", 100_000),
      answer("44", 4, "2026-03-18", 90_000),
    ])
    write_cnab("0511.ret", "2026-05-11", 5, [answer("09", 1, "2026-05-11", reasons: "13")])
    write_cnab("0104.ret", "2027-01-04", 6, [answer("06", 3, "2027-01-04", 50_000)])
    files = "a.rem b.ret 0310.ret 0318.ret 0511.ret 0104.ret"
    expect run_command("-t t --csv --as-of 2027-01-05 {files}") == CommandResult {
      stdout: sheet_of(
        [
          "lapsed,1000.00,2026-03-10,,,,,,,holidays_unknown,1120.33,301",
          "underpaid,1000.00,2026-03-10,2026-03-18,1022.67,1000.00,22.67,,,,22.67,301",
          "underpaid,1000.00,2026-03-10,2027-01-04,1060.00,1000.00,60.00,,,holidays_unknown,60.00,301",
          "paid,1000.00,2026-03-10,2026-03-10,1000.00,1000.00,,,,reversal_in_doubt,0.00,",
        ],
        with_balance,
      ),
    }
  })
}

test "a balance comes before the marks" with scenarios {
  with_small_tables(() => {
    open_slips(1)
    expect run_command("-t t --as-of 2027-01-05 a.rem b.ret").stdout
      .contains(" = 1120.33, 301 days late.\n  Review: the tables have no holidays")
  })
}
