code,action,description
01,register,Entrada de título
02,cancel,Pedido de baixa
04,grant_rebate,Concessão de abatimento
05,cancel_rebate,Cancelamento de abatimento
06,change_due_date,Alteração de vencimento
07,grant_discount,Concessão de desconto
08,cancel_discount,Cancelamento de desconto
09,other,Protestar
