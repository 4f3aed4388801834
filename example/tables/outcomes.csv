code,effect,answers,reason_group,description
02,confirmation,01,rejection,Entrada confirmada
03,rejection,01,rejection,Entrada rejeitada
06,payment,,settlement,Liquidação
07,confirmation,07,,Desconto confirmado
08,confirmation,08,,Cancelamento de desconto confirmado
09,write_off,02,settlement,Baixa
11,notice,,,Título em carteira
12,confirmation,04,,Abatimento confirmado
13,confirmation,05,,Cancelamento de abatimento confirmado
14,confirmation,06,,Alteração de vencimento confirmada
17,payment,,settlement,Liquidação após baixa
19,confirmation,09,,Instrução de protesto confirmada
26,rejection,02 04 05 06 07 08 09,rejection,Instrução rejeitada
28,notice,,fee,Débito de tarifas
44,reversal,,,Cheque devolvido
