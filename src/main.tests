// These tests run the real main on a simulated machine. Here are the example, the command line and
// the exit codes, and end_to_end/ has a file for each other subject.
import server/scenarios { CommandResult, run_command, start_command, write_file }
import ./samples { joined }

const example = embed "../example/"
const example_report: Str = embed "../example/report.txt"
const example_files = "0302.rem 0303.ret 0305.rem 0306.ret 0319.ret"

// The machine has no files, and main starts only when `scene` runs a command.
pub fn with_machine(scene: fn()) { scenarios.run(main, autostart: false, scene) }

// The machine has the files of example/.
pub fn with_example(scene: fn()) {
  with_machine(() => {
    for (name, bytes) in example { write_file(name, bytes) }
    scene()
  })
}

test "the example's report, with its files in either order" with scenarios {
  files = each(example_files, "0319.ret 0305.rem 0306.ret 0303.ret 0302.rem")
  with_example(() => {
    expect run_command("--tables tables {files}")
      == CommandResult { exit_code: 1, stdout: example_report }
  })
}

test "the example as CSV" with scenarios {
  rows = [
    "\u{feff}bank,branch,account,slip,payer,status,amount,due,paid_on,owed,paid,underpaid,overpaid,"
      + "unanswered,review",
    "1,1234,56789,101,ANA LIMA,paid,1000.00,2026-03-20,2026-03-18,1000.00,1000.00,,,,",
    "1,1234,56789,102,JOÃO SOUZA,underpaid,1000.00,2026-03-10,2026-03-18,1022.67,1000.00,22.67,,"
      + "change_due_date at 0305.rem:4,",
    "1,1234,56789,103,PADARIA SÃO JORGE,underpaid,480.50,2026-03-10,2026-03-09,480.50,456.47,"
      + "24.03,,,",
    "1,1234,56789,104,CARLA MENDES,cancelled,250.00,2026-03-10,,,,,,,",
    "1,1234,56789,105,OFICINA BOA VISTA,open,730.00,2026-03-10,,,,,,,records_set_aside",
    "1,1234,56789,106,RUI COSTA,registration_rejected,,,,,,,,,",
  ]

  with_example(() => {
    expect run_command("-t tables --csv {example_files}") == CommandResult {
      exit_code: 1,
      stdout: joined(rows),
      stderr: "reconcile: 0319.ret:7: segment T is missing its partner (slip 001/1234/56789/105)\n",
    }
  })
}

test "the tool exits with 0 if every record could be used" with scenarios {
  with_example(() => {
    result = run_command("-t tables 0302.rem 0303.ret")
    expect result.exit_code == 0 and result.stdout.ends_with("Problems in the files: 0\n")
  })
}

test "there's no report if a file or a table can't be read" with scenarios {
  with_example(() => {
    expect run_command("-t tables 0302.rem x")
      == CommandResult { exit_code: 2, stderr: "reconcile: \"x\": no such file or folder\n" }
    expect run_command("-t nowhere 0302.rem").exit_code == 2
    expect run_command("-t tables").exit_code == 2

    write_file("tables/reasons.csv", "group,code,description\nfee,2,x\n")
    expect run_command("-t tables 0302.rem") == CommandResult {
      exit_code: 2,
      stderr: "reconcile: reasons.csv: code 2 isn't two characters\n",
    }
  })
}

test "a reader that goes away ends the tool with 141" with scenarios {
  with_example(() => {
    process = start_command("-t tables 0302.rem")
    process.close_output()
    expect process.wait_for_exit(1m) == 141
  })
}
