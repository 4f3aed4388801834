// Which instruction an answer is about.
import server/scenarios { CommandResult, run_command }
import ./fixtures {
  answer, instruction, open_slips, rebate, registration, sheet_of, usual_charges, usual_due,
  with_small_tables, write_cnab,
}

test "the report on answers that fit one instruction, several or none" with scenarios {
  with_small_tables(() => {
    later = "2026-03-20"
    write_cnab("a.rem", "2026-03-02", 1, List.filled_by(4, i => registration(i + 1)))
    verdicts = List.filled_by(4, i => answer(if i == 0 { "03" } else { "02" }, i + 1, "2026-03-03"))
    write_cnab("b.ret", "2026-03-03", 1, verdicts)
    write_cnab("c.rem", "2026-03-04", 2, [
      rebate(2, 5_000),
      instruction("06", 2, later),
      instruction("06", 3, later),
      instruction("02", 4),
    ])
    write_cnab("d.ret", "2026-03-10", 2, [
      answer("26", 2, "2026-03-05"),
      answer("14", 3, "2026-03-05", due: "2026-03-25"),
      answer("09", 4, "2026-03-05"),
      answer("17", 4, "2026-03-10", 100_000),
      answer("06", 5, "2026-03-10", 25_000),
      answer("28", 6, "2026-03-10"),
    ])
    expect run_command("-t t a.rem b.ret c.rem d.ret") == CommandResult {
      stdout: """
        001/1234/56789/1 PAYER 1: registration rejected
          2026-03-02 sent a.rem:3 01 Entrada (1000.00 due 2026-03-10; {usual_charges}), rejected by b.ret:3
          2026-03-03 bank b.ret:3 03 Entrada rejeitada

        001/1234/56789/2 PAYER 2: open, 1 instruction unanswered
          2026-03-02 sent a.rem:6 01 Entrada (1000.00 due 2026-03-10; {usual_charges}), confirmed by b.ret:5
          2026-03-03 bank b.ret:5 02 Entrada confirmada
          2026-03-04 sent c.rem:3 04 Abatimento (rebate 50.00), probably rejected by d.ret:3
          2026-03-04 sent c.rem:4 06 Novo vencimento (due 2026-03-20), unanswered
          2026-03-05 bank d.ret:3 26 Instrucao rejeitada
          Terms in force: 1000.00 due 2026-03-10; {usual_charges}.
          Review: an answer fits more than one instruction.

        001/1234/56789/3 PAYER 3: open, 1 instruction unanswered
          2026-03-02 sent a.rem:9 01 Entrada (1000.00 due 2026-03-10; {usual_charges}), confirmed by b.ret:7
          2026-03-03 bank b.ret:7 02 Entrada confirmada
          2026-03-04 sent c.rem:5 06 Novo vencimento (due 2026-03-20), unanswered
          2026-03-05 bank d.ret:5 14 Vencimento confirmado, which fits no instruction
          Terms in force: 1000.00 due 2026-03-10; {usual_charges}.
          Review: an answer fits no instruction.

        001/1234/56789/4 PAYER 4: paid after cancellation
          2026-03-02 sent a.rem:12 01 Entrada (1000.00 due 2026-03-10; {usual_charges}), confirmed by b.ret:9
          2026-03-03 bank b.ret:9 02 Entrada confirmada
          2026-03-04 sent c.rem:6 02 Pedido de baixa, confirmed by d.ret:7
          2026-03-05 bank d.ret:7 09 Baixa
          2026-03-10 bank d.ret:9 17 Liquidacao apos baixa (paid 1000.00)
          Owed on 2026-03-10: nothing, since the slip had been cancelled. Paid: 1000.00.

        001/1234/56789/5: paid on unknown terms
          2026-03-10 bank d.ret:11 06 Liquidacao (paid 250.00)
          Owed on 2026-03-10: unknown, since no registration had been confirmed. Paid: 250.00.

        001/1234/56789/6: unknown terms
          2026-03-10 bank d.ret:13 28 Tarifa

        Slips: 6
          open: 2
          paid after cancellation: 1
          paid on unknown terms: 1
          registration rejected: 1
          unknown terms: 1
        Underpaid in all: 0.00
        Unanswered instructions: 2
        Slips to review: 2
        Problems in the files: 0

        """,
    }
  })
}

test "a rejection passes over a request to cancel only for a write-off of its own day"
    with scenarios {
  with_small_tables(() => {
    open_slips(4)
    later = "2026-03-20"
    write_cnab("0304.rem", "2026-03-04", 2, [
      instruction("02", 1),
      rebate(1, 10_000),
      instruction("02", 2),
      instruction("06", 2, later),
      instruction("02", 3),
      instruction("06", 3, later),
      instruction("06", 4, later),
      instruction("02", 4),
    ])
    rejections = List.filled_by(4, i => answer("26", i + 1, "2026-03-05"))
    write_cnab("0305.ret", "2026-03-05", 2, rejections + [answer("09", 3, "2026-03-05")])
    write_cnab("0306.rem", "2026-03-06", 3, [rebate(1, 20_000)])
    write_cnab("0306.ret", "2026-03-06", 3, [answer("09", 4, "2026-03-06")])
    write_cnab("0310.ret", "2026-03-10", 4, [
      answer("12", 1, "2026-03-09"),
      answer("06", 1, usual_due, 80_000),
    ])
    write_cnab(
      "0511.ret",
      "2026-05-11",
      5,
      [1, 2].map(number => answer("09", number, "2026-05-11", reasons: "09")),
    )
    files = "a.rem b.ret 0304.rem 0305.ret 0306.rem 0306.ret 0310.ret 0511.ret"
    expect run_command("-t t --csv {files}") == CommandResult {
      stdout: sheet_of([
        "underpaid,1000.00,2026-03-10,2026-03-10,900.00,800.00,100.00,,grant_rebate at 0306.rem:3,"
          + "guessed_match",
        "cancelled,1000.00,2026-03-10,,,,,,change_due_date at 0304.rem:6,guessed_match",
        "cancelled,1000.00,2026-03-10,,,,,,,",
        "cancelled,1000.00,2026-03-10,,,,,,,",
      ]),
    }
  })
}
