// Payers' names, which may have accents or be meant to do harm.
import server/scenarios { CommandResult, run_command, write_file }
import ../main { with_example }
import ../samples { in_latin1, joined, p, put, q, segment, trimmed }
import ./fixtures {
  answer, lines_of, open_slips, paid_late, paid_on_time, registration, sheet_of, text_of, trim_file,
  two_payments, usual_due, with_balance, with_small_tables, write_cnab,
}

// Rewrites a file, with `name` in each Q and each T.
fn name_the_payer(file: Str, name: Str, is_trimmed: Bool, is_latin1: Bool) {
  lines = lines_of(file).map(line => {
    match line[13] {
      'Q' => put(line, 34, name + " ".repeat(40 - name.char_count()) + "RUA UM 1")
      'T' => put(line, 149, name)
      else => line
    }
  })

  text = if is_trimmed { trimmed(joined(lines)) } else { joined(lines) }
  write_file(file, if is_latin1 { in_latin1(text) } else { concat([text]) })
}

test "a payer's name is printed as it's written, and doesn't hide a lapse" with scenarios {
  name = each("BAR DO ZÉ´S", "JOSÉ\u{a0}LIMA", "JOÃO D'ÁVILA CONCEIÇÃO")
  (is_trimmed, is_latin1) = (each(true, false), each(true, false))
  with_small_tables(() => {
    open_slips(1)
    write_cnab("0511.ret", "2026-05-11", 2, [answer("09", 1, "2026-05-11", reasons: "13")])
    for file in ["a.rem", "0511.ret"] { name_the_payer(file, name, is_trimmed, is_latin1) }
    result = run_command("-t t --csv --as-of 2026-06-10 a.rem b.ret 0511.ret")
    sheet = sheet_of(["lapsed,1000.00,2026-03-10,,,,,,,,1050.67,92"], with_balance)

    // A row with a no-break space has its cells in quotes.
    expect result.stdout.replace("\"", "") == sheet.replace("PAYER 1", name)
    expect result.exit_code == 0
  })
}

test "a payer's name doesn't keep a trimmed copy from being recognized" with scenarios {
  with_small_tables(() => {
    open_slips(1)
    for file in ["c.ret", "d.ret"] {
      write_cnab(file, usual_due, 2, [answer("06", 1, usual_due, 50_000, reasons: "04")])
      name_the_payer(file, "BAR DO ZÉ´S", is_trimmed: file == "d.ret", is_latin1: true)
    }

    expect run_command("-t t --csv a.rem b.ret c.ret d.ret") == CommandResult {
      exit_code: 1,
      stdout: sheet_of(["underpaid,1000.00,2026-03-10,2026-03-10,1000.00,500.00,500.00,,,"]),
      stderr: "reconcile: d.ret:1: the file is a copy of c.ret\n",
    }
  })
}

test "a trimmed file's accented names keep their columns" with scenarios {
  with_small_tables(() => {
    open_slips(2)
    names = ["ASSOCIAÇÃO DOS ARTESÃOS DE SÃO JOSÉ LTDA", "JOÃO"]
    var asked = [registration(1), registration(2)]
    for index, name in names {
      asked[index][1] = q("")[..33] + name + " ".repeat(40 - name.char_count()) + "RUA UM 1"
    }

    write_cnab("a.rem", "2026-03-02", 1, asked)
    trim_file("a.rem")
    write_cnab("c.ret", "2026-03-19", 2, two_payments())
    sheet = sheet_of([paid_on_time, paid_late])
    expect run_command("-t t --csv a.rem b.ret c.ret")
      == CommandResult { stdout: sheet.replace("PAYER 1", names[0]).replace("PAYER 2", names[1]) }
  })
}

test "records filled to 240 bytes are read, beside an S, a Y and a registration with no R"
    with scenarios {
  with_small_tables(() => {
    write_file("t/reasons.csv", "group;code;description;meaning\nsettlement;13;Prazo;lapse\n")
    open_slips(3)
    write_cnab("a.rem", "2026-03-02", 1, [
      registration(1) + [segment("S", "01"), segment("Y", "01")],
      copy registration(2)[..2],
      registration(3),
    ])
    var lapse = answer("09", 3, "2026-05-11", reasons: "13")
    lapse[0] = put(lapse[0], 149, "PAYER 3")
    write_cnab("c.ret", "2026-05-11", 2, [
      answer("06", 1, "2026-03-18", 100_000) + [segment("Y", "06")],
      answer("06", 2, "2026-03-18", 100_000),
      lapse,
    ])

    // In UTF-8, both names take seven bytes.
    for file in ["a.rem", "c.ret"] { write_file(file, text_of(file).replace("PAYER 3", "JOÃO  ")) }
    sheet = sheet_of([
      "underpaid,1000.00,2026-03-10,2026-03-18,1022.67,1000.00,22.67,,,",
      "underpaid,1000.00,2026-03-10,2026-03-18,1002.67,1000.00,2.67,,,",
      "lapsed,1000.00,2026-03-10,,,,,,,",
    ])
    expect run_command("-t t --csv a.rem b.ret c.ret")
      == CommandResult { stdout: sheet.replace("PAYER 3", "JOÃO") }
  })
}

test "a payer's name can't run as a formula" with scenarios {
  with_example(() => {
    write_cnab("a.rem", "2026-03-02", 1, [[p("01", "7", "2026-03-10", 5), q("=A1")]])
    expect run_command("-t tables --csv a.rem").stdout.contains("'=A1")
  })
}

test "a payer's name can't drive the terminal" with scenarios {
  with_example(() => {
    write_cnab("a.rem", "2026-03-02", 1, [[p("01", "7", "2026-03-10", 5), q("A\u{1b}[2J\rB")]])
    expect run_command("-t tables a.rem").stdout.starts_with(
      "001/1234/56789/7 A\u{fffd}[2J\u{fffd}B: awaiting registration, 1 instruction unanswered\n"
    )
  })
}
