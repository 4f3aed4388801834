// A slip's number (its "nosso número") is unique only within the business's account.
pub data SlipId { bank: Int, branch: Int, account: Int, number: Text }

pub SlipId is Ordered

pub fn SlipId.show(self) -> Text {
  "{@bank.zero_pad(3)}/{@branch.zero_pad(4)}/{@account}/{@number}"
}
