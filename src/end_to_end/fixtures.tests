// What the tests in this folder share. Unless a test says otherwise, a slip is of 1000.00, due on
// 2026-03-10, with a fine of 2% and interest of 1% a month.
import server/scenarios { read_file, write_file }
import ../main { with_machine }
import ../samples { clause, file_lines, joined, p, put, q, segment, t, trimmed, u }

pub const usual_due = "2026-03-10"
const usual_fine = clause(2, "", 200)
const usual_interest = clause(2, "", 100)
pub const usual_charges = "fine 2.00%; interest 1.00% a month"

pub fn with_small_tables(scene: fn()) {
  with_machine(() => {
    write_file(
      "t/instructions.csv",
      """
        code,action,description
        01,register,Entrada
        02,cancel,Pedido de baixa
        04,grant_rebate,Abatimento
        05,cancel_rebate,Cancelar abatimento
        06,change_due_date,Novo vencimento
        07,grant_discount,Desconto
        08,cancel_discount,Cancelar desconto
        """,
    )
    write_file(
      "t/outcomes.csv",
      """
        code,effect,answers,reason_group,description
        02,confirmation,01,,Entrada confirmada
        03,rejection,01,,Entrada rejeitada
        06,payment,,settlement,Liquidacao
        07,confirmation,07,,Desconto confirmado
        08,confirmation,08,,Desconto cancelado
        09,write_off,02,settlement,Baixa
        12,confirmation,04,,Abatimento confirmado
        13,confirmation,05,,Abatimento cancelado
        14,confirmation,06,,Vencimento confirmado
        17,payment,,settlement,Liquidacao apos baixa
        26,rejection,02 04 06,,Instrucao rejeitada
        28,notice,,,Tarifa
        44,reversal,,,Cheque devolvido
        """,
    )
    write_file(
      "t/reasons.csv",
      """
        group,code,description,meaning
        settlement,09,Comandada pelo banco,
        settlement,13,Decurso de prazo,lapse
        """,
    )
    write_file("t/holidays.csv", "date\n2026-01-01\n2026-04-21\n")
    scene()
  })
}

pub fn registration(
  number: Int,
  due: Str = usual_due,
  discount: Str = "",
  fine: Str = usual_fine,
  interest: Str = usual_interest,
) -> List<Text> {
  first = put(p("01", "{number}", due, 100_000), 118, interest + discount)
  [first, q("PAYER {number}"), put(segment("R", "01"), 66, fine)]
}

pub fn instruction(code: Str, number: Int, due: Str = usual_due) -> List<Text> {
  [p(code, "{number}", due, 100_000)]
}

pub fn rebate(number: Int, cents: Int) -> List<Text> {
  [put(p("04", "{number}", usual_due, 100_000), 181, cents.zero_pad(15))]
}

pub fn answer(
  code: Str,
  number: Int,
  day: Str,
  paid: Int = 0,
  due: Str = usual_due,
  amount: Int = 100_000,
  reasons: Str = "",
) -> List<Text> {
  [put(t(code, "{number}", due, amount), 214, reasons), u(code, day, paid)]
}

// Slip 1 is paid on time, and slip 2 late, without its charges.
pub fn two_payments() -> List<List<Text>> {
  [answer("06", 1, usual_due, 100_000), answer("06", 2, "2026-03-18", 100_000)]
}

// The file's name says which kind it is.
pub fn write_cnab(name: Str, date: Str, sequence: Int, runs: [List<Text>]) {
  kind = if name.ends_with(".rem") { 1 } else { 2 }
  write_file(name, joined(file_lines(kind, date, runs.join([]), sequence)))
}

// Registers the slips from 1 to `last` in a.rem, and confirms them in b.ret.
pub fn open_slips(last: Size) {
  write_cnab("a.rem", "2026-03-02", 1, List.filled_by(last, i => registration(i + 1)))
  confirmations = List.filled_by(last, i => answer("02", i + 1, "2026-03-03"))
  write_cnab("b.ret", "2026-03-03", 1, confirmations)
}

pub fn text_of(name: Str) -> Text { read_file(name) else panic("it was written") }

pub fn lines_of(name: Str) -> List<Text> { text_of(name).lines().map(line => Text(line)) }

pub fn trim_file(name: Str) { write_file(name, trimmed(text_of(name))) }

// Each row is given from its status on, and the slips are numbered from 1.
pub fn sheet_of(rows: [Str], more_columns: Str = "") -> Text {
  var lines: List<Text> = [
    "\u{feff}bank,branch,account,slip,payer,status,amount,due,paid_on,owed,paid,underpaid,overpaid,"
      + "unanswered,review{more_columns}",
  ]

  for index, row in rows {
    lines.push("1,1234,56789,{index + 1},PAYER {index + 1},{row}")
  }

  joined(lines)
}

// The columns that --as-of adds.
pub const with_balance = ",balance,days_late"

// The rows for `two_payments`.
pub const paid_on_time = "paid,1000.00,2026-03-10,2026-03-10,1000.00,1000.00,,,,"
pub const paid_late = "underpaid,1000.00,2026-03-10,2026-03-18,1022.67,1000.00,22.67,,,"
