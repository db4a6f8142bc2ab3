test "every beginning of an answer may become one" {
  answer = each(" YES ", "no\r")
  for size in 0..=answer.size { expect Reply(answer[..size]).may_become_answer }
}

test "a near miss is no answer, and can't become one" {
  reply = Reply(each("yy", "y es", "yes please", "not", "# y", "es"))
  expect not (reply.is_answer or reply.answers_in_advance or reply.may_become_answer)
}
