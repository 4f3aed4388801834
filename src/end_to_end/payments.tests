// What was owed on a day of payment, with instalments and reversals.
import server/scenarios { CommandResult, run_command, write_file }
import ../samples { clause, p, put }
import ./fixtures {
  answer, instruction, open_slips, rebate, registration, sheet_of, usual_charges, usual_due,
  with_small_tables, write_cnab,
}

test "each kind of discount, charge and change decides what's owed" with scenarios {
  with_small_tables(() => {
    holiday = "2026-04-21"
    later = "2026-03-20"
    var asked = [
      registration(1, discount: clause(1, "2026-03-04", 3_000)),
      registration(2, discount: clause(2, "2026-03-07", 500)),
      registration(3),
      registration(4, discount: clause(1, "", 4_000)),
      registration(5),
      registration(6, fine: clause(1, "2026-03-16", 900), interest: clause(1, "2026-03-12", 33)),
      registration(7, holiday),
      registration(8, holiday),
    ]

    asked[0][2] = put(asked[0][2], 18, clause(2, "2026-03-06", 200) + clause(3, "", 450))
    asked[4][0] = put(asked[4][0], 181, "000000000010000")  // This is a rebate.
    write_cnab("a.rem", "2026-03-02", 1, asked)
    write_cnab("b.ret", "2026-03-03", 1, List.filled_by(8, i => {
      answer("02", i + 1, "2026-03-03", due: if i < 6 { usual_due } else { holiday })
    }))

    write_cnab("c.rem", "2026-03-04", 2, [
      [put(p("07", "3", usual_due, 100_000), 142, clause(1, "", 4_000))],
      instruction("06", 3, later),
      instruction("08", 4),
      instruction("05", 5),
    ])
    write_cnab("d.ret", "2026-03-05", 2, [
      answer("07", 3, "2026-03-05"),
      answer("14", 3, "2026-03-05", due: later),
      answer("08", 4, "2026-03-05"),
      answer("13", 5, "2026-03-05"),
    ])
    write_cnab("e.ret", "2026-04-23", 3, [
      answer("06", 1, "2026-03-05", 97_750),
      answer("06", 2, "2026-03-09", 95_000),
      answer("06", 3, later, 96_000, later),
      answer("06", 4, "2026-03-09", 96_000),
      answer("06", 5, "2026-03-10", 90_000),
      answer("06", 6, "2026-03-13", 100_000),
      answer("06", 7, "2026-04-22", 100_000, holiday),
      answer("06", 8, "2026-04-23", 100_000, holiday),
    ])
    expect run_command("-t t --csv a.rem b.ret c.rem d.ret e.ret") == CommandResult {
      stdout: sheet_of([
        "paid,1000.00,2026-03-10,2026-03-05,977.50,977.50,,,,",
        "paid,1000.00,2026-03-10,2026-03-09,950.00,950.00,,,,",
        "paid,1000.00,2026-03-20,2026-03-20,960.00,960.00,,,,",
        "underpaid,1000.00,2026-03-10,2026-03-09,1000.00,960.00,40.00,,,",
        "underpaid,1000.00,2026-03-10,2026-03-10,1000.00,900.00,100.00,,,",
        "underpaid,1000.00,2026-03-10,2026-03-13,1000.66,1000.00,0.66,,,",
        "paid,1000.00,2026-04-21,2026-04-22,1000.00,1000.00,,,,",
        "underpaid,1000.00,2026-04-21,2026-04-23,1020.67,1000.00,20.67,,,",
      ]),
    }
  })
}

test "a payment's T is compared with the terms of its day" with scenarios {
  with_small_tables(() => {
    write_file("t/reasons.csv", "group,code,description\nsettlement,13,Decurso de prazo\n")
    open_slips(6)
    later = "2026-03-20"
    write_cnab("c.rem", "2026-03-04", 2, [instruction("06", 4, later), instruction("06", 5, later)])
    write_cnab("d.ret", "2026-03-06", 2, [
      answer("06", 4, "2026-03-05", 100_000),
      answer("14", 4, "2026-03-06", due: later),
      answer("14", 5, "2026-03-06", due: later),
    ])
    write_cnab("e.ret", "2026-05-11", 3, [
      answer("06", 1, "2026-03-10", 90_000, amount: 90_000),
      answer("06", 2, "2026-03-10", 100_000, amount: 120_000),
      answer("06", 3, "2026-03-10", 100_000, due: "0000-00-00", amount: 0),
      answer("06", 5, later, 100_000, due: later),
      answer("09", 6, "2026-05-11", reasons: "13"),
    ])
    expect run_command("-t t --csv a.rem b.ret c.rem d.ret e.ret") == CommandResult {
      stdout: sheet_of([
        "underpaid,1000.00,2026-03-10,2026-03-10,1000.00,900.00,100.00,,,terms_differ",
        "paid,1000.00,2026-03-10,2026-03-10,1000.00,1000.00,,,,terms_differ",
        "paid,1000.00,2026-03-10,2026-03-10,1000.00,1000.00,,,,",
        "paid,1000.00,2026-03-20,2026-03-05,1000.00,1000.00,,,,",
        "paid,1000.00,2026-03-20,2026-03-20,1000.00,1000.00,,,,",
        "cancelled,1000.00,2026-03-10,,,,,,,",
      ]),
    }
  })
}

test "a slip is marked if a deadline that has gone by is in a year with no holidays"
    with scenarios {
  with_small_tables(() => {
    dues = ["2025-12-31", "2026-01-20", "2026-01-05", "2025-12-31", "2027-01-11"]
    write_cnab("a.rem", "2025-12-01", 1, [
      registration(1, dues[0]),
      registration(2, dues[1], discount: clause(1, "2025-12-31", 5_000)),
      registration(3, dues[2]),
      registration(4, dues[3]),
      registration(5, dues[4]),
    ])
    confirmations = List.filled_by(5, i => answer("02", i + 1, "2025-12-02", due: dues[i]))
    write_cnab("b.ret", "2025-12-02", 1, confirmations)
    write_cnab("c.ret", "2026-01-06", 2, [
      answer("06", 1, "2026-01-02", 100_000, dues[0]),
      answer("06", 2, "2026-01-02", 95_000, dues[1]),
      answer("06", 3, "2026-01-06", 100_000, dues[2]),
      answer("06", 4, "2026-01-02", 102_067, dues[3]),
      answer("06", 5, "2026-01-02", 90_000, dues[4]),
    ])
    expect run_command("-t t --csv a.rem b.ret c.ret") == CommandResult {
      stdout: sheet_of([
        "underpaid,1000.00,2025-12-31,2026-01-02,1020.67,1000.00,20.67,,,holidays_unknown",
        "underpaid,1000.00,2026-01-20,2026-01-02,1000.00,950.00,50.00,,,holidays_unknown",
        "underpaid,1000.00,2026-01-05,2026-01-06,1020.33,1000.00,20.33,,,",
        "paid,1000.00,2025-12-31,2026-01-02,1020.67,1020.67,,,,",
        "underpaid,1000.00,2027-01-11,2026-01-02,1000.00,900.00,100.00,,,",
      ]),
    }

    expect run_command("-t t a.rem b.ret c.ret").stdout.contains(
      "Review: the tables have no holidays for the year of its payment or of an earlier deadline.\n"
    )
  })
}

test "a slip is judged on the day that fixes its debt, or else on its last day of payment"
    with scenarios {
  with_small_tables(() => {
    early = clause(2, "2026-03-05", 1_000)
    write_cnab("0302.rem", "2026-03-02", 1, List.filled_by(8, i => {
      if i + 1 is 2 | 5 { registration(i + 1, discount: early) } else { registration(i + 1) }
    }))

    write_cnab(
      "0303.ret",
      "2026-03-03",
      2,
      List.filled_by(7, i => answer("02", i + 1, "2026-03-03")),
    )
    write_cnab("0304.ret", "2026-03-04", 3, [
      answer("06", 2, "2026-03-04", 1),
      answer("06", 3, "2026-03-04", 50_000),
      answer("06", 5, "2026-03-04", 40_000),
      answer("06", 6, "2026-03-04", 50_000),
      answer("17", 8, "2026-03-04", 25_000, due: "0000-00-00"),
    ])
    write_cnab("0305.rem", "2026-03-05", 4, [rebate(3, 10_000), instruction("02", 6)])
    write_cnab("0305.ret", "2026-03-05", 5, [
      answer("06", 5, "2026-03-05", 50_000),
      answer("02", 8, "2026-03-05"),
    ])
    write_cnab("0306.ret", "2026-03-06", 6, [
      answer("12", 3, "2026-03-06"),
      answer("09", 6, "2026-03-06"),
    ])
    write_cnab("0310.ret", "2026-03-10", 7, [
      answer("06", 1, "2026-03-10", 50_000),
      answer("06", 3, "2026-03-10", 40_000),
      answer("06", 7, "2026-03-10", 100_000),
    ])
    write_cnab("0318.ret", "2026-03-18", 8, [
      answer("06", 4, "2026-03-18", 100_000),
      answer("17", 6, "2026-03-18", 50_000),
      answer("06", 8, "2026-03-18", 25_000),
    ])
    write_cnab("0610.ret", "2026-06-10", 9, [
      answer("06", 1, "2026-06-10", 50_000),
      answer("06", 2, "2026-06-10", 89_999),
      answer("06", 4, "2026-06-10", 2_267),
      answer("06", 7, "2026-06-10", 100_000),
    ])
    files = "0302.rem 0303.ret 0304.ret 0305.rem 0305.ret 0306.ret 0310.ret 0318.ret 0610.ret"
    expect run_command("-t t --csv {files}") == CommandResult {
      stdout: sheet_of([
        "underpaid,1000.00,2026-03-10,2026-06-10,1025.33,1000.00,25.33,,,",
        "underpaid,1000.00,2026-03-10,2026-06-10,1050.67,900.00,150.67,,,",
        "paid,1000.00,2026-03-10,2026-03-10,900.00,900.00,,,,",
        "paid,1000.00,2026-03-10,2026-03-18,1022.67,1022.67,,,,",
        "paid,1000.00,2026-03-10,2026-03-05,900.00,900.00,,,,",
        "paid,1000.00,2026-03-10,2026-03-04,1000.00,1000.00,,,,",
        "overpaid,1000.00,2026-03-10,2026-03-10,1000.00,2000.00,,1000.00,,",
        "underpaid,1000.00,2026-03-10,2026-03-18,1017.00,500.00,517.00,,,",
      ]),
    }
  })
}

test "the report on instalments" with scenarios {
  with_small_tables(() => {
    sunday = "2026-03-15"
    extended = "2026-03-31"
    write_cnab("0302.rem", "2026-03-02", 1, [
      registration(1, fine: clause(1, "", 1_000), interest: clause(1, "", 33)),
      registration(2, sunday),
      registration(3),
    ])
    write_cnab("0303.ret", "2026-03-03", 2, [
      answer("02", 1, "2026-03-03"),
      answer("02", 2, "2026-03-03", due: sunday),
      answer("02", 3, "2026-03-03"),
    ])
    write_cnab("0313.ret", "2026-03-13", 3, List.filled(2, answer("06", 1, "2026-03-13", 25_000)))
    write_cnab("0316.ret", "2026-03-16", 4, [
      answer("06", 2, "2026-03-16", 50_000, sunday),
      answer("06", 3, "2026-03-16", 40_000),
    ])
    write_cnab("0317.rem", "2026-03-17", 5, [instruction("06", 3, extended)])
    write_cnab("0318.ret", "2026-03-18", 6, [
      answer("06", 2, "2026-03-18", 51_050, sunday),
      answer("14", 3, "2026-03-18", due: extended),
    ])
    write_cnab("0331.ret", "2026-03-31", 7, [
      answer("06", 1, extended, 50_000),
      answer("06", 3, extended, 60_000, extended),
    ])
    files = "0302.rem 0303.ret 0313.ret 0316.ret 0317.rem 0318.ret 0331.ret"
    expect run_command("-t t {files}") == CommandResult {
      stdout: """
        001/1234/56789/1 PAYER 1: underpaid by 13.97
          2026-03-02 sent 0302.rem:3 01 Entrada (1000.00 due 2026-03-10; fine 10.00; interest 0.33 a day), confirmed by 0303.ret:3
          2026-03-03 bank 0303.ret:3 02 Entrada confirmada
          2026-03-13 bank 0313.ret:3 06 Liquidacao (paid 250.00)
          2026-03-13 bank 0313.ret:5 06 Liquidacao (paid 250.00)
          2026-03-31 bank 0331.ret:3 06 Liquidacao (paid 500.00)
          Owed on 2026-03-31: 1000.00 + fine 10.00 + interest 3.97 = 1013.97. Paid: 1000.00.

        001/1234/56789/2 PAYER 2: paid
          2026-03-02 sent 0302.rem:6 01 Entrada (1000.00 due 2026-03-15; {usual_charges}), confirmed by 0303.ret:5
          2026-03-03 bank 0303.ret:5 02 Entrada confirmada
          2026-03-16 bank 0316.ret:3 06 Liquidacao (paid 500.00)
          2026-03-18 bank 0318.ret:3 06 Liquidacao (paid 510.50)
          Owed on 2026-03-18: 1000.00 + fine 10.00 + interest 0.50 = 1010.50. Paid: 1010.50.

        001/1234/56789/3 PAYER 3: underpaid by 8.80
          2026-03-02 sent 0302.rem:9 01 Entrada (1000.00 due 2026-03-10; {usual_charges}), confirmed by 0303.ret:7
          2026-03-03 bank 0303.ret:7 02 Entrada confirmada
          2026-03-16 bank 0316.ret:5 06 Liquidacao (paid 400.00)
          2026-03-17 sent 0317.rem:3 06 Novo vencimento (due 2026-03-31), confirmed by 0318.ret:5
          2026-03-18 bank 0318.ret:5 14 Vencimento confirmado
          2026-03-31 bank 0331.ret:5 06 Liquidacao (paid 600.00)
          Owed on 2026-03-31: 1000.00 + fine 8.00 + interest 0.80 = 1008.80. Paid: 1000.00.

        Slips: 3
          paid: 1
          underpaid: 2
        Underpaid in all: 22.77
        Unanswered instructions: 0
        Slips to review: 0
        Problems in the files: 0

        """,
    }
  })
}

test "the report on reversals" with scenarios {
  with_small_tables(() => {
    write_cnab("0302.rem", "2026-03-02", 1, List.filled_by(5, i => registration(i + 1)))
    write_cnab(
      "0303.ret",
      "2026-03-03",
      2,
      List.filled_by(5, i => answer("02", i + 1, "2026-03-03")),
    )
    write_cnab(
      "0310.ret",
      "2026-03-10",
      3,
      [1, 2, 3, 4, 5, 5].map(number => answer("06", number, usual_due, 100_000)),
    )
    write_cnab("0313.ret", "2026-03-13", 4, [
      answer("44", 1, "2026-03-13", 100_000),
      answer("44", 2, "2026-03-13", 100_000),
      answer("44", 3, "2026-03-13", 90_000),
      answer("06", 4, "2026-03-13", 100_000),
      answer("44", 4, "2026-03-13", 100_000),
      answer("44", 5, "2026-03-13", 100_000),
    ])
    write_cnab("0318.ret", "2026-03-18", 5, [answer("06", 2, "2026-03-18", 100_000)])
    write_cnab("0319.ret", "2026-03-19", 9, [answer("44", 5, "2026-03-13", 100_000)])
    files = "0302.rem 0303.ret 0310.ret 0313.ret 0318.ret 0319.ret"
    expect run_command("-t t {files}") == CommandResult {
      stdout: """
        001/1234/56789/1 PAYER 1: open
          2026-03-02 sent 0302.rem:3 01 Entrada (1000.00 due 2026-03-10; {usual_charges}), confirmed by 0303.ret:3
          2026-03-03 bank 0303.ret:3 02 Entrada confirmada
          2026-03-10 bank 0310.ret:3 06 Liquidacao (paid 1000.00), reversed by 0313.ret:3
          2026-03-13 bank 0313.ret:3 44 Cheque devolvido (reversed 1000.00)
          Terms in force: 1000.00 due 2026-03-10; {usual_charges}.

        001/1234/56789/2 PAYER 2: underpaid by 22.67
          2026-03-02 sent 0302.rem:6 01 Entrada (1000.00 due 2026-03-10; {usual_charges}), confirmed by 0303.ret:5
          2026-03-03 bank 0303.ret:5 02 Entrada confirmada
          2026-03-10 bank 0310.ret:5 06 Liquidacao (paid 1000.00), reversed by 0313.ret:5
          2026-03-13 bank 0313.ret:5 44 Cheque devolvido (reversed 1000.00)
          2026-03-18 bank 0318.ret:3 06 Liquidacao (paid 1000.00)
          Owed on 2026-03-18: 1000.00 + fine 20.00 + interest 2.67 = 1022.67. Paid: 1000.00.

        001/1234/56789/3 PAYER 3: paid
          2026-03-02 sent 0302.rem:9 01 Entrada (1000.00 due 2026-03-10; {usual_charges}), confirmed by 0303.ret:7
          2026-03-03 bank 0303.ret:7 02 Entrada confirmada
          2026-03-10 bank 0310.ret:7 06 Liquidacao (paid 1000.00)
          2026-03-13 bank 0313.ret:7 44 Cheque devolvido (reversed 900.00), which fits no payment
          Owed on 2026-03-10: 1000.00. Paid: 1000.00.
          Review: a reversal fits no payment, or payments of different days.

        001/1234/56789/4 PAYER 4: underpaid by 21.00
          2026-03-02 sent 0302.rem:12 01 Entrada (1000.00 due 2026-03-10; {usual_charges}), confirmed by 0303.ret:9
          2026-03-03 bank 0303.ret:9 02 Entrada confirmada
          2026-03-10 bank 0310.ret:9 06 Liquidacao (paid 1000.00), reversed by 0313.ret:11
          2026-03-13 bank 0313.ret:9 06 Liquidacao (paid 1000.00)
          2026-03-13 bank 0313.ret:11 44 Cheque devolvido (reversed 1000.00)
          Owed on 2026-03-13: 1000.00 + fine 20.00 + interest 1.00 = 1021.00. Paid: 1000.00.
          Review: a reversal fits no payment, or payments of different days.

        001/1234/56789/5 PAYER 5: paid
          2026-03-02 sent 0302.rem:15 01 Entrada (1000.00 due 2026-03-10; {usual_charges}), confirmed by 0303.ret:11
          2026-03-03 bank 0303.ret:11 02 Entrada confirmada
          2026-03-10 bank 0310.ret:11 06 Liquidacao (paid 1000.00)
          2026-03-10 bank 0310.ret:13 06 Liquidacao (paid 1000.00), reversed by 0313.ret:13
          2026-03-13 bank 0313.ret:13 44 Cheque devolvido (reversed 1000.00)
          2026-03-13 bank 0319.ret:3 44 Cheque devolvido (reversed 1000.00), a repeat that isn't counted
          Owed on 2026-03-10: 1000.00. Paid: 1000.00.
          Review: an answer came in more than one file.

        Slips: 5
          open: 1
          paid: 2
          underpaid: 2
        Underpaid in all: 43.67
        Unanswered instructions: 0
        Slips to review: 3
        Problems in the files: 0

        """,
    }
  })
}
