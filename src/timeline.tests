import ./dates { march }
import ./events { answered, asked, place }
import ./example_tables { example_tables }

test "each request has its fate, and each answer its reasons" {
  payment = Answer { ..answered(9, "06"), paid: 1_050, reasons: ["04", "ZZ"] }
  history = History(
    [asked(2, :change_due_date(march(20))), asked(4, :grant_rebate(5)), asked(4, :cancel)],
    [
      answered(4, "26"),
      answered(3, "14"),
      answered(5, "07"),
      payment,
      Answer { ..payment, place: place(10) },
    ],
  )

  paid = "06 Liquidação (paid 10.50; 04 Compensação eletrônica; ZZ unknown reason)"
  expect lines(history, example_tables()) == [
    "2026-03-02 sent 2:3 06 Alteração de vencimento (due 2026-03-20), confirmed by 3:3",
    "2026-03-03 bank 3:3 14 Alteração de vencimento confirmada",
    "2026-03-04 sent 4:3 04 Concessão de abatimento (rebate 0.05), probably rejected by 4:3",
    "2026-03-04 sent 4:3 02 Pedido de baixa, unanswered",
    "2026-03-04 bank 4:3 26 Instrução rejeitada",
    "2026-03-05 bank 5:3 07 Desconto confirmado, which fits no instruction",
    "2026-03-09 bank 9:3 {paid}",
    "2026-03-09 bank 10:3 {paid}, a repeat that isn't counted",
  ]
}

test "every term is described" {
  terms = Terms {
    amount: 100_000,
    due: march(10),
    rebate: 250,
    discounts: [
      Discount { price: :percent(150), until: march(5) },
      Discount { price: :per_day(7) },
    ],
    fine: Charge { price: :fixed(900), from: march(12) },
    interest: Charge { price: :percent_per_month(100) },
  }

  expect describe_terms(terms) == [
    "1000.00 due 2026-03-10",
    "rebate 2.50",
    "discount 1.50% until 2026-03-05",
    "discount 0.07 a day until due",
    "fine 9.00 from 2026-03-12",
    "interest 1.00% a month",
  ]
}
