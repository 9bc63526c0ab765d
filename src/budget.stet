// Limits a search by its steps, and not by the clock, so that every machine gives the same answer.

pub data OutOfBudget {}

pub type Budget { pub readonly steps_left: Size }

pub fn Budget.new(steps: Size) -> Budget { Budget { steps_left: steps } }

pub fn Budget.spend(edit self, steps: Size) {
  claim fails == (steps > old @steps_left)
  claim if succeeds { @steps_left == old @steps_left - steps }

  if steps > @steps_left { fail OutOfBudget {} }
  @steps_left -= steps
}

test "a budget can be spent to its last step" {
  var budget = Budget.new(3)
  budget.spend(3)
  expect budget.spend(1) fails OutOfBudget {}
}
