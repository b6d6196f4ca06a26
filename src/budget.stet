import io

// How many pages a command may write, and how many it has been charged for. With no limit, it only
// counts them.
pub type Budget { pub readonly limit: Size?, pub readonly spent: Size = 0 }
  claim if @limit is some(limit) { @spent <= limit }

pub type OverBudget { pub needed: Size }

pub fn Budget.new(limit: Size?) -> Budget {
  claim result.limit == limit and result.spent == 0

  Budget { limit }
}

pub fn Budget.allows(self, pages: Size) -> Bool {
  limit = @limit else return true
  pages <= limit - @spent
}

pub fn Budget.spend(edit self, pages: Size) {
  claim fails == (old @limit is some(limit) and old @spent + pages > limit)
  claim @spent == if succeeds { old @spent + pages } else { old @spent }
  claim @limit == old @limit

  if not @allows(pages) { fail OverBudget { needed: pages } }
  @spent += pages
}

// The writes so far have all been charged to a budget, which had room for them.
pub spec fn pays_for_writes(before: Budget, now: Budget) -> Bool {
  now.limit == before.limit
    and io.File.write_at.calls.size <= now.spent - before.spent
    and if before.limit is some(limit) { io.File.write_at.calls.size <= limit - before.spent }
}

test "a budget can be spent to its last page" {
  var budget = Budget(5)
  budget.spend(3)
  expect budget.spend(3) fails OverBudget { needed: 3 }
  budget.spend(2)
  expect budget.spent == 5 and not budget.allows(1)
}
