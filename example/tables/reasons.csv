group,code,description,meaning
rejection,08,Nosso número inválido,
rejection,09,Nosso número duplicado,
rejection,16,Data de vencimento inválida,
rejection,18,Vencimento fora do prazo de operação,
rejection,20,Valor do título inválido,
rejection,29,Valor do desconto maior ou igual ao valor do título,
rejection,30,Desconto a conceder não confere,
rejection,34,Valor do abatimento maior ou igual ao valor do título,
rejection,48,CEP inválido,
settlement,03,No guichê de caixa,
settlement,04,Compensação eletrônica,
settlement,09,Comandada pelo banco,
settlement,10,Comandada pelo cliente por arquivo,
settlement,13,Decurso de prazo no banco,lapse
fee,02,Tarifa de manutenção de título vencido,
