// How the tables may be written, and the mistakes for which they're refused.
import server/scenarios { CommandResult, run_command, write_file }
import ../main { with_example }
import ../samples { in_latin1 }
import ./fixtures { open_slips, text_of, with_small_tables }

test "a table may be in Latin-1" with scenarios {
  with_example(() => {
    reasons = concat(["group,code,description\nrejection,48,inv", [0xe1], "lido\n"])
    write_file("tables/reasons.csv", reasons)
    expect run_command("-t tables 0302.rem 0303.ret").stdout.contains("(48 inválido)")
  })
}

test "a table in Latin-1 may happen to be valid UTF-8" with scenarios {
  with_example(() => {
    write_file(
      "tables/reasons.csv",
      in_latin1("group,code,description\nrejection,48,CEP É\u{a0}RUIM\n"),
    )
    expect run_command("-t tables 0302.rem 0303.ret").stdout.contains("(48 CEP É\u{a0}RUIM)")
  })
}

test "a reason's meaning is a lapse or nothing" with scenarios {
  with_small_tables(() => {
    open_slips(1)
    meaning = each("expired", "Lapse", "none")
    write_file("t/reasons.csv", "group,code,description,meaning\nsettlement,13,Prazo,{meaning}\n")
    result = run_command("-t t --csv a.rem b.ret")
    expect result.exit_code == 2 and result.stdout == "" and result.stderr.contains("reasons.csv")
  })
}

test "a reasons table with no meanings is refused if it has another heading" with scenarios {
  with_small_tables(() => {
    open_slips(1)
    heading = each("Meaning", "meanings", "")
    write_file("t/reasons.csv", "group,code,description,{heading}\nsettlement,13,Prazo,lapse\n")
    expect run_command("-t t --csv a.rem b.ret") == CommandResult {
      exit_code: 2,
      stderr: "reconcile: reasons.csv: it has the heading \"{heading}\", but no \"meaning\"\n",
    }
  })
}

test "a separator at the end of the reasons' header makes an empty heading" with scenarios {
  with_small_tables(() => {
    open_slips(1)
    write_file("t/reasons.csv", "group;code;description;\nsettlement;13;Decurso de prazo;\n")
    expect run_command("-t t --csv a.rem b.ret") == CommandResult {
      exit_code: 2,
      stderr: "reconcile: reasons.csv: it has the heading \"\", but no \"meaning\"\n",
    }
  })
}

test "a reversal can't answer an instruction" with scenarios {
  with_small_tables(() => {
    open_slips(1)
    outcomes = text_of("t/outcomes.csv")
    write_file("t/outcomes.csv", outcomes.replace("44,reversal,", "44,reversal,02"))
    expect run_command("-t t --csv a.rem b.ret") == CommandResult {
      exit_code: 2,
      stderr: "reconcile: outcomes.csv: code 44 is a reversal, so it can't answer an instruction\n",
    }
  })
}
