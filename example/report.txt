001/1234/56789/101 ANA LIMA: paid
  2026-03-02 sent 0302.rem:3 01 Entrada de título (1000.00 due 2026-03-10; fine 2.00%; interest 1.00% a month), confirmed by 0303.ret:3
  2026-03-03 bank 0303.ret:3 02 Entrada confirmada
  2026-03-05 sent 0305.rem:3 06 Alteração de vencimento (due 2026-03-20), confirmed by 0306.ret:3
  2026-03-06 bank 0306.ret:3 14 Alteração de vencimento confirmada
  2026-03-18 bank 0319.ret:5 06 Liquidação (paid 1000.00; 04 Compensação eletrônica)
  Owed on 2026-03-18: 1000.00. Paid: 1000.00.

001/1234/56789/102 JOÃO SOUZA: underpaid by 22.67, 1 instruction unanswered
  2026-03-02 sent 0302.rem:6 01 Entrada de título (1000.00 due 2026-03-10; fine 2.00%; interest 1.00% a month), confirmed by 0303.ret:5
  2026-03-03 bank 0303.ret:5 02 Entrada confirmada
  2026-03-05 sent 0305.rem:4 06 Alteração de vencimento (due 2026-03-20), unanswered
  2026-03-18 bank 0319.ret:8 06 Liquidação (paid 1000.00; 03 No guichê de caixa)
  Owed on 2026-03-18: 1000.00 + fine 20.00 + interest 2.67 = 1022.67. Paid: 1000.00.

001/1234/56789/103 PADARIA SÃO JORGE: underpaid by 24.03
  2026-03-02 sent 0302.rem:9 01 Entrada de título (480.50 due 2026-03-10; fine 2.00%; interest 1.00% a month), confirmed by 0303.ret:7
  2026-03-03 bank 0303.ret:7 02 Entrada confirmada
  2026-03-05 sent 0305.rem:5 07 Concessão de desconto (discount 5.00% until 2026-03-10), rejected by 0306.ret:5
  2026-03-06 bank 0306.ret:5 26 Instrução rejeitada (30 Desconto a conceder não confere)
  2026-03-09 bank 0319.ret:3 06 Liquidação (paid 456.47; 04 Compensação eletrônica)
  Owed on 2026-03-09: 480.50. Paid: 456.47.

001/1234/56789/104 CARLA MENDES: cancelled
  2026-03-02 sent 0302.rem:12 01 Entrada de título (250.00 due 2026-03-10; fine 2.00%; interest 1.00% a month), confirmed by 0303.ret:9
  2026-03-03 bank 0303.ret:9 02 Entrada confirmada
  2026-03-05 sent 0305.rem:6 02 Pedido de baixa, confirmed by 0306.ret:7
  2026-03-06 bank 0306.ret:7 09 Baixa (10 Comandada pelo cliente por arquivo)

001/1234/56789/105 OFICINA BOA VISTA: open
  2026-03-02 sent 0302.rem:15 01 Entrada de título (730.00 due 2026-03-10; fine 2.00%; interest 1.00% a month), confirmed by 0303.ret:11
  2026-03-03 bank 0303.ret:11 02 Entrada confirmada
  Terms in force: 730.00 due 2026-03-10; fine 2.00%; interest 1.00% a month.
  Review: some of its records were set aside.

001/1234/56789/106 RUI COSTA: registration rejected
  2026-03-02 sent 0302.rem:18 01 Entrada de título (120.00 due 2026-03-10; fine 2.00%; interest 1.00% a month), rejected by 0303.ret:13
  2026-03-03 bank 0303.ret:13 03 Entrada rejeitada (48 CEP inválido)

Problems in the files
  0319.ret:7: segment T is missing its partner (slip 001/1234/56789/105)

Slips: 6
  open: 1
  paid: 1
  underpaid: 2
  cancelled: 1
  registration rejected: 1
Underpaid in all: 46.70
Unanswered instructions: 1
Slips to review: 1
Problems in the files: 1
