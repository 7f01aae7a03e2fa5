// Lets a way of counting be given up before it costs more than another way would.
//
// Work is in rough units of one product of two small counts. It only decides how a count is worked
// out, and never what the count is or whether it's given.

import big { Nat }

pub type Budget { limit: F64, spent: F64 }

// The work would come to at least `needed`.
pub data OverBudget { needed: F64 }

pub fn Budget.new(limit: F64) -> Budget { Budget { limit, spent: 0.0 } }

pub fn Budget.unlimited() -> Budget { Budget(F64.infinity()) }

pub fn Budget.spend(edit self, work: F64) fails OverBudget {
  @spent += work
  if @spent > @limit { fail OverBudget { needed: @spent } }
}

// Pays the extra that some products took for having as many digits as their `total`.
pub fn Budget.spend_on_digits(edit self, products: Int, total: Nat) fails OverBudget {
  limbs = F64(total.limbs.size)
  @spend(F64(products) * limbs * (limbs + 16.0) / 64.0)
}
