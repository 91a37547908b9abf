// What holds of an order through any number of changes.
part of shed

// Whichever comes first, no order is both sent and said to have ended without being sent.
pub proof fn sent_order_is_never_called_off(
  sending: Shed,
  sent_at: Moment,
  telling: Shed,
  told_at: Moment,
  terms: Terms,
) {
  require sending.orders.may_become(telling.orders) or telling.orders.may_become(sending.orders)

  claim if sending.order_to_send(sent_at) is some(turn)
      and telling.orders.has(turn.caller, turn.number)
      and telling.standing(terms, turn.caller, turn.number, told_at) is :ended(why) {
    why is :unconfirmed | :over
  }
}

// An order begins with three tries. Once it has spent them, no later record has it sent.
pub proof fn order_is_not_sent_after_three_tries(
  first: Orders,
  second: Orders,
  third: Orders,
  spent: Orders,
  call: Call,
  sending: Shed,
  now: Moment,
) {
  require second.has_spent_try(first, call)
    and third.has_spent_try(second, call)
    and spent.has_spent_try(third, call)
    and spent.may_become(sending.orders)

  claim if sending.order_to_send(now) is some(turn) {
    (turn.caller, turn.number) != (call.caller, call.number)
  }
}
