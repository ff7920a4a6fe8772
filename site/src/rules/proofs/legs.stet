part of legs

proof fn last_leg_grows(before: [Leg], after: [Leg], added: [Withdrawal]) {
  spec last = before.size - 1

  require after.size == before.size
  require before.is_empty()
    or (identical(after[..last], before[..last])
      and after[last].withdrawals == before[last].withdrawals + added)

  claim before.is_empty() or listed(after) == listed(before) + added

  if before.size > 0 { prove identical(after, before[..last] + [after[last]]) }
}
