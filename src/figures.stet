// The five amounts that every report shows, for one row or for many.
import json { Json }
import time { Date }
import ./money { Money }
import ./settlement { Debt }

pub data Figures {
  owed: Money = 0,
  paid_on_time: Money = 0,
  paid_late: Money = 0,
  short: Money = 0,        // Unpaid, and past its deadline.
  not_yet_due: Money = 0,  // Unpaid, with time left to pay.
}

pub Figures is Json

pub fn Figures.of(debt: Debt, as_of: Date) -> Figures {
  claim result.owed == debt.owed
  claim result.paid_on_time == debt.on_time and result.paid_late == debt.late
  claim result.owed == result.paid_on_time + result.paid_late + result.short + result.not_yet_due
  claim if as_of > debt.due_on { result.not_yet_due == 0 } else { result.short == 0 }

  is_overdue = as_of > debt.due_on
  Figures {
    owed: debt.owed,
    paid_on_time: debt.on_time,
    paid_late: debt.late,
    short: if is_overdue { debt.unpaid() } else { 0 },
    not_yet_due: if is_overdue { 0 } else { debt.unpaid() },
  }
}

pub fn Figures.plus(self, other: Figures) -> Figures {
  Figures {
    owed: @owed + other.owed,
    paid_on_time: @paid_on_time + other.paid_on_time,
    paid_late: @paid_late + other.paid_late,
    short: @short + other.short,
    not_yet_due: @not_yet_due + other.not_yet_due,
  }
}
