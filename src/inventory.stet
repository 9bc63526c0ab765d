// The abilities and items that the runner holds.
import ./world { Amount, ItemId, Terms, World }

// It has a count for each of the World's items.
pub type Inventory { pub readonly counts: List<Int> }
  claim every count in @counts { count >= 0 }

// How many of one item a list of amounts comes to.
pub spec fn total(amounts: [Amount], item: Int) -> Int {
  claim result >= 0
  claim result == 0 or any amount in amounts { Int(amount.item) == item }

  last = amounts.last() else return 0
  total(amounts[..amounts.size - 1], item) + if Int(last.item) == item { last.count } else { 0 }
}

// How many of an item she has after she's given `more`. What she can't carry is lost.
pub spec fn topped_up(world: World, item: Int, count: Int, more: Int) -> Int {
  if more > 0 and world.items.get(item) is some(kind) and kind.capacity is some(capacity) {
    min(count + more, capacity)
  } else {
    count + more
  }
}

pub fn Inventory.at_start(world: World) -> Inventory {
  claim result.counts.size == world.items.size
  claim every item, count in result.counts {
    count == topped_up(world, item, 0, total(world.starts_with, item))
  }

  var inventory = Inventory { counts: List.filled(world.items.size, 0) }
  inventory.add(world, world.starts_with)
  inventory
}

pub fn Inventory.count(self, item: ItemId) -> Int { @counts[Int(item)] }

pub fn Inventory.has_all(self, needs: [Amount]) -> Bool {
  needs.all(need => @count(need.item) >= need.count)
}

// Returns the first thing that the terms need or spend, and that she has too few of.
pub fn Inventory.lack(self, terms: Terms) -> Amount? {
  terms.needs.first_where(need => @count(need.item) < need.count)
    else terms.spends.first_where(spend => @count(spend.item) < spend.count)
}

// Returns what's left after she spends these, or none if she has too few.
pub fn Inventory.after_spending(self, spends: [Amount]) -> Inventory? {
  claim (result is none) == any item, count in @counts { count < total(spends, item) }
  claim if result is some(left) {
    left.counts.size == @counts.size
      and every item, count in left.counts { count == @counts[item] - total(spends, item) }
  }

  var counts = copy @counts
  for at, spend in spends {
    invariant every item, count in counts { count == @counts[item] - total(spends[..at], item) }

    counts[Int(spend.item)] -= spend.count
  }

  if counts.any(count => count < 0) { return none }
  Inventory { counts }
}

pub fn Inventory.add(edit self, world: World, gives: [Amount]) {
  claim @counts.size == old @counts.size
  claim every item, count in @counts {
    count == topped_up(world, item, (old @counts)[item], total(gives, item))
  }

  for gift in gives {
    sum = @count(gift.item) + gift.count
    @counts[Int(gift.item)] = min(sum, world.items[gift.item].capacity else sum)
  }
}

pub fn Inventory.has_as_many(self, items: [ItemId], other: Inventory) -> Bool {
  items.all(item => @count(item) >= other.count(item))
}

// With this inventory she can do all that she could with the other.
pub fn Inventory.covers(self, other: Inventory) -> Bool {
  claim if result {
    every item, count in @counts { other.counts.get(item) is some(less) and less <= count }
  }

  for item, count in @counts {
    if count < other.counts[item] { return false }
  }

  true
}
