// Limits a search by its steps, and not by the clock, so that every machine gives the same answer.

pub data OutOfBudget {}

pub type Budget { pub readonly steps_left: Size }

pub fn Budget.new(steps: Size) -> Budget { Budget { steps_left: steps } }

pub fn Budget.spend(edit self, steps: Size) {
  claim fails == (steps > old @steps_left)
  claim if succeeds { @steps_left == old @steps_left - steps }

  if steps > @steps_left { fail OutOfBudget {} }
  @steps_left -= steps
}

// Takes out an equal share for the next of the jobs that are left. Give back what that job doesn't
// use, so that it goes to the later ones.
pub fn Budget.take_share(edit self, jobs_left: Size) -> Budget {
  claim @steps_left + result.steps_left == old @steps_left

  share = Budget.new(@steps_left / jobs_left)
  @steps_left -= share.steps_left
  share
}

pub fn Budget.give_back(edit self, share: Budget) { @steps_left += share.steps_left }

test "a budget can be spent to its last step" {
  var budget = Budget.new(3)
  budget.spend(3)
  expect budget.spend(1) fails OutOfBudget {}
}

test "what one job leaves of its share goes to the later ones" {
  var budget = Budget.new(10)
  var share = budget.take_share(jobs_left: 3)
  expect share.steps_left == 3
  share.spend(1)
  budget.give_back(share)
  expect budget.take_share(jobs_left: 2).steps_left == 4
}
