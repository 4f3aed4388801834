// Lapses, cancellations and the write-offs that are in doubt.
import server/scenarios { CommandResult, run_command, write_file }
import ./fixtures {
  answer, instruction, open_slips, registration, sheet_of, usual_charges, usual_due, with_balance,
  with_small_tables, write_cnab,
}

test "a lapse isn't a cancellation" with scenarios {
  with_small_tables(() => {
    open_slips(6)
    write_cnab("c.ret", "2026-05-11", 2, [
      answer("09", 1, "2026-05-11", reasons: "13"),
      answer("09", 2, "2026-05-11", reasons: "0913"),
      answer("09", 3, "2026-05-11", reasons: "13"),
      answer("09", 4, "2026-05-11", reasons: "09"),
      answer("09", 5, "2026-05-11", reasons: "13"),
      answer("09", 6, "2026-05-11", reasons: "13"),
    ])
    write_cnab("d.ret", "2026-05-12", 3, [
      answer("17", 1, "2026-05-12", 104_100),
      answer("17", 2, "2026-05-12", 100_000),
      answer("17", 4, "2026-05-12", 104_100),
    ])
    write_cnab("e.rem", "2026-05-13", 2, [instruction("02", 5), registration(6, "2026-06-10")])
    write_cnab("f.ret", "2026-05-14", 4, [
      answer("09", 5, "2026-05-14"),
      answer("02", 6, "2026-05-14", due: "2026-06-10"),
    ])
    expect run_command("-t t --csv a.rem b.ret c.ret d.ret e.rem f.ret") == CommandResult {
      stdout: sheet_of([
        "paid,1000.00,2026-03-10,2026-05-12,1041.00,1041.00,,,,",
        "underpaid,1000.00,2026-03-10,2026-05-12,1041.00,1000.00,41.00,,,",
        "lapsed,1000.00,2026-03-10,,,,,,,",
        "paid_after_cancellation,1000.00,2026-03-10,2026-05-12,0.00,1041.00,,1041.00,,",
        "cancelled,1000.00,2026-03-10,,,,,,,",
        "open,1000.00,2026-06-10,,,,,,,registered_again",
      ]),
    }
  })
}

test "the report on a lapse, and on a payment under other terms" with scenarios {
  with_small_tables(() => {
    open_slips(3)
    write_cnab("c.rem", "2026-03-05", 2, [instruction("02", 1)])
    write_cnab("d.ret", "2026-05-11", 2, [
      answer("06", 3, "2026-03-20", 100_000, due: "2026-03-20"),
      answer("09", 1, "2026-05-11", reasons: "13"),
    ])
    terms = "1000.00 due 2026-03-10; fine 2.00%; interest 1.00% a month"
    expect run_command("-t t a.rem b.ret c.rem d.ret") == CommandResult {
      stdout: """
        001/1234/56789/1 PAYER 1: lapsed, 1 instruction unanswered
          2026-03-02 sent a.rem:3 01 Entrada ({terms}), confirmed by b.ret:3
          2026-03-03 bank b.ret:3 02 Entrada confirmada
          2026-03-05 sent c.rem:3 02 Pedido de baixa, unanswered
          2026-05-11 bank d.ret:5 09 Baixa (13 Decurso de prazo)
          Terms in force: {terms}.

        001/1234/56789/2 PAYER 2: open
          2026-03-02 sent a.rem:6 01 Entrada ({terms}), confirmed by b.ret:5
          2026-03-03 bank b.ret:5 02 Entrada confirmada
          Terms in force: {terms}.

        001/1234/56789/3 PAYER 3: underpaid by 23.33
          2026-03-02 sent a.rem:9 01 Entrada ({terms}), confirmed by b.ret:7
          2026-03-03 bank b.ret:7 02 Entrada confirmada
          2026-03-20 bank d.ret:3 06 Liquidacao (paid 1000.00)
          Owed on 2026-03-20: 1000.00 + fine 20.00 + interest 3.33 = 1023.33. Paid: 1000.00.
          Review: a payment repeats other terms than those in force.

        Slips: 3
          open: 1
          lapsed: 1
          underpaid: 1
        Underpaid in all: 23.33
        Unanswered instructions: 1
        Slips to review: 1
        Problems in the files: 0

        """,
    }
  })
}

test "a write-off between a payment and its reversal cancels nothing, unless it was asked for"
    with scenarios {
  with_small_tables(() => {
    open_slips(7)
    write_cnab("0309.ret", "2026-03-09", 2, [answer("09", 4, "2026-03-09", reasons: "09")])
    write_cnab("0310.rem", "2026-03-10", 2, [instruction("02", 5)])
    paying = List.filled_by(7, i => answer("06", i + 1, usual_due, 100_000))
    write_cnab(
      "0310.ret",
      "2026-03-10",
      3,
      paying + [1, 7].map(n => answer("09", n, usual_due, reasons: "09")),
    )
    write_cnab("0311.ret", "2026-03-11", 4, [
      answer("09", 5, "2026-03-11"),
      answer("09", 6, "2026-03-11", reasons: "09"),
    ])
    bouncing = List.filled_by(6, i => answer("44", i + 1, "2026-03-12", 100_000))
    write_cnab(
      "0312.ret",
      "2026-03-12",
      5,
      bouncing + [answer("09", 2, "2026-03-12", reasons: "09")],
    )
    write_cnab("0313.ret", "2026-03-13", 6, [answer("09", 3, "2026-03-13", reasons: "09")])
    write_cnab("0318.ret", "2026-03-18", 7, [answer("06", 6, "2026-03-18", 102_267)])
    files = "a.rem b.ret 0309.ret 0310.rem 0310.ret 0311.ret 0312.ret 0313.ret 0318.ret"
    expect run_command("-t t --csv --as-of 2026-06-10 {files}") == CommandResult {
      stdout: sheet_of(
        [
          "open,1000.00,2026-03-10,,,,,,,write_off_in_doubt,1050.67,92",
          "open,1000.00,2026-03-10,,,,,,,write_off_in_doubt,1050.67,92",
          "cancelled,1000.00,2026-03-10,,,,,,,,0.00,",
          "cancelled,1000.00,2026-03-10,,,,,,,,0.00,",
          "cancelled,1000.00,2026-03-10,,,,,,,,0.00,",
          "paid,1000.00,2026-03-10,2026-03-18,1022.67,1022.67,,,,write_off_in_doubt,0.00,",
          "paid,1000.00,2026-03-10,2026-03-10,1000.00,1000.00,,,,,0.00,",
        ],
        with_balance,
      ),
    }
  })
}

test "a write-off with a reason that the tables lack is marked, unless it's a lapse"
    with scenarios {
  with_small_tables(() => {
    write_file(
      "t/reasons.csv",
      """
        group,code,description,meaning,notes
        settlement,09,Comandada pelo banco,,
        Settlement,13,Decurso de prazo,lapse,
        settlement,14,Prazo vencido,lapse,from the manual
        """,
    )
    open_slips(7)
    write_cnab("0310.ret", "2026-03-10", 2, [answer("06", 7, usual_due, 100_000, reasons: "77")])
    write_cnab("0508.rem", "2026-05-08", 2, [instruction("02", 6)])
    reasons = ["13", "0977", "7714", "", "09", "77"]
    write_cnab(
      "0511.ret",
      "2026-05-11",
      3,
      List.filled_by(6, i => answer("09", i + 1, "2026-05-11", reasons: reasons[i])),
    )
    files = "a.rem b.ret 0310.ret 0508.rem 0511.ret"
    expect run_command("-t t --csv --as-of 2026-06-10 {files}") == CommandResult {
      stdout: sheet_of(
        [
          "cancelled,1000.00,2026-03-10,,,,,,,write_off_in_doubt,0.00,",
          "cancelled,1000.00,2026-03-10,,,,,,,write_off_in_doubt,0.00,",
          "lapsed,1000.00,2026-03-10,,,,,,,,1050.67,92",
          "cancelled,1000.00,2026-03-10,,,,,,,,0.00,",
          "cancelled,1000.00,2026-03-10,,,,,,,,0.00,",
          "cancelled,1000.00,2026-03-10,,,,,,,write_off_in_doubt,0.00,",
          "paid,1000.00,2026-03-10,2026-03-10,1000.00,1000.00,,,,,0.00,",
        ],
        with_balance,
      ),
    }
  })
}

test "the report on write-offs that are in doubt" with scenarios {
  with_small_tables(() => {
    open_slips(2)
    write_cnab("0310.ret", "2026-03-10", 2, [
      answer("06", 1, usual_due, 100_000),
      answer("09", 1, usual_due, reasons: "09"),
    ])
    write_cnab("0312.ret", "2026-03-12", 3, [answer("44", 1, "2026-03-12", 100_000)])
    write_cnab("0511.ret", "2026-05-11", 4, [answer("09", 2, "2026-05-11", reasons: "14")])
    expect run_command("-t t a.rem b.ret 0310.ret 0312.ret 0511.ret") == CommandResult {
      stdout: """
        001/1234/56789/1 PAYER 1: open
          2026-03-02 sent a.rem:3 01 Entrada (1000.00 due 2026-03-10; {usual_charges}), confirmed by b.ret:3
          2026-03-03 bank b.ret:3 02 Entrada confirmada
          2026-03-10 bank 0310.ret:3 06 Liquidacao (paid 1000.00), reversed by 0312.ret:3
          2026-03-10 bank 0310.ret:5 09 Baixa (09 Comandada pelo banco)
          2026-03-12 bank 0312.ret:3 44 Cheque devolvido (reversed 1000.00)
          Terms in force: 1000.00 due 2026-03-10; {usual_charges}.
          Review: a write-off may or may not have ended the debt.

        001/1234/56789/2 PAYER 2: cancelled
          2026-03-02 sent a.rem:6 01 Entrada (1000.00 due 2026-03-10; {usual_charges}), confirmed by b.ret:5
          2026-03-03 bank b.ret:5 02 Entrada confirmada
          2026-05-11 bank 0511.ret:3 09 Baixa (14 unknown reason)
          Review: a write-off may or may not have ended the debt.

        Slips: 2
          open: 1
          cancelled: 1
        Underpaid in all: 0.00
        Unanswered instructions: 0
        Slips to review: 2
        Problems in the files: 0

        """,
    }
  })
}
