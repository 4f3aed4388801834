import ./problems { Fault }

fn worded(take fault: Fault) -> Text { describe_problem(Problem { file: "a", line: 7, fault }) }

test worded {
  :no_batch_trailer         => "a:7: the batch before this record ends without its trailer"
  :after_trailer            => "a:7: the file goes on after its trailer, and the rest wasn't read"
  :unknown_record           => "a:7: the line isn't a record that belongs here"
  :wrong_length(239)        => "a:7: a record has 239 characters, and not 240"
  :wrong_count(6, 4)        => "a:7: the trailer counts 6 records, but there are 4"
  :bad_field("due date")    => "a:7: the due date isn't valid"
  :repeated_sequence_number => "a:7: an earlier record of this batch has the same sequence number"
  :may_have_lost_segment    => "a:7: the next record is damaged or missing, and may be this one's R"
}

test "a bill shows each of its parts" {
  expect describe_bill(Bill { principal: 1_000, discount: 50, fine: 20, interest: 3, total: 973 })
    == "10.00 - discount 0.50 + fine 0.20 + interest 0.03 = 9.73"
}

test "a balance shows what was paid, and no sum if it's the principal alone" {
  bill = Bill { principal: 1_000, discount: 0, fine: 0, interest: 0, total: 1_000 }
  whole = Balance { day: 0, bill, is_fixed: false, paid: 0, amount: 1_000, days_late: none }
  expect describe_balance(whole) == "Balance on 1970-01-01: 10.00."
  expect describe_balance(Balance { ..whole, paid: 400, amount: 600, days_late: 1_200 })
    == "Balance on 1970-01-01: 10.00 - paid 4.00 = 6.00, 1200 days late."
}

test lateness_of {
  none => :not_late
  1    => :up_to_30
  30   => :up_to_30
  31   => :up_to_60
  60   => :up_to_60
  61   => :up_to_90
  90   => :up_to_90
  91   => :over_90
}
