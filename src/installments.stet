// Turns a balance into equal installments, or into a closing balance.
import time { Date }
import ./agreement { are_level }
import ./money { Money }

pub data Installment { due: Date, amount: Money }

pub type Plan =
  | installments(List<Installment>)
  | closing_balance(Money)  // The family owes this now. If it's negative, the studio refunds it.

// Returns all that the plan asks the family to pay.
pub fn Plan.total(self) -> Money {
  match self {
    :installments(installments) => installments.sum(installment => installment.amount)
    :closing_balance(amount) => amount
  }
}

// The odd cents go on the earliest installments. That way, when a family pays the first one and is
// settled again, the others come out as they were.
pub fn plan_for(balance: Money, due_dates: [Date]) -> Plan {
  claim (result is :installments(_)) == (balance > 0 and due_dates.size > 0)
  claim match result {
    :installments(installments) => installments.sum(one => one.amount) == balance
    :closing_balance(amount) => amount == balance
  }

  claim if result is :installments(installments) {
    are_level(installments) and every one in installments { due_dates.has(one.due) }
  }

  claim if result is :installments(installments) {
    installments.size == min(due_dates.size, balance.units) and every at, one in installments {
      one.due == due_dates[at]
        and every earlier in installments[..at] { earlier.amount >= one.amount }
    }
  }

  if balance <= 0 or due_dates.is_empty() { return :closing_balance(balance) }

  count = min(due_dates.size, balance.units)  // No installment is for less than a cent.
  share = balance.units / count
  odd_cents = balance.units % count

  var installments = List<Installment>()
  for index in 0..count {
    invariant installments.sum(one => one.amount).units == share * index + min(index, odd_cents)
    invariant installments.size == index and every at, one in installments {
      one.due == due_dates[at]
        and one.amount.units == if at < odd_cents { share + 1 } else { share }
    }

    cents = if index < odd_cents { share + 1 } else { share }
    installments.push(Installment { due: due_dates[index], amount: Money.units(cents) })
  }

  :installments(installments)
}
