// Which instruction an answer is about.
import server/scenarios { CommandResult, run_command }
import ./fixtures {
  answer, instruction, open_slips, rebate, sheet_of, usual_due, with_small_tables, write_cnab,
}

test "a rejection passes over a request to cancel only for a write-off of its own day"
    with scenarios {
  with_small_tables(() => {
    open_slips(4)
    later = "2026-03-20"
    write_cnab("0304.rem", "2026-03-04", 2, [
      instruction("02", 1),
      rebate(1, 10_000),
      instruction("02", 2),
      instruction("06", 2, later),
      instruction("02", 3),
      instruction("06", 3, later),
      instruction("06", 4, later),
      instruction("02", 4),
    ])
    rejections = List.filled_by(4, i => answer("26", i + 1, "2026-03-05"))
    write_cnab("0305.ret", "2026-03-05", 2, rejections + [answer("09", 3, "2026-03-05")])
    write_cnab("0306.rem", "2026-03-06", 3, [rebate(1, 20_000)])
    write_cnab("0306.ret", "2026-03-06", 3, [answer("09", 4, "2026-03-06")])
    write_cnab("0310.ret", "2026-03-10", 4, [
      answer("12", 1, "2026-03-09"),
      answer("06", 1, usual_due, 80_000),
    ])
    write_cnab(
      "0511.ret",
      "2026-05-11",
      5,
      [1, 2].map(number => answer("09", number, "2026-05-11", reasons: "09")),
    )
    files = "a.rem b.ret 0304.rem 0305.ret 0306.rem 0306.ret 0310.ret 0511.ret"
    expect run_command("-t t --csv {files}") == CommandResult {
      stdout: sheet_of([
        "underpaid,1000.00,2026-03-10,2026-03-10,900.00,800.00,100.00,,grant_rebate at 0306.rem:3,"
          + "guessed_match",
        "cancelled,1000.00,2026-03-10,,,,,,change_due_date at 0304.rem:6,guessed_match",
        "cancelled,1000.00,2026-03-10,,,,,,,",
        "cancelled,1000.00,2026-03-10,,,,,,,",
      ]),
    }
  })
}
