import ./map_file

fn world() -> World {
  map_file.parse("room a\nability dash\nitem bomb max 3\nitem coin\nstart a with 2 bomb\nfinish a")
}

fn dash() -> Amount { Amount { item: ItemId(0), count: 1 } }
fn bombs(count: Int) -> Amount { Amount { item: ItemId(1), count } }
fn coins(count: Int) -> Amount { Amount { item: ItemId(2), count } }

test "she starts with what the map gives her" {
  inventory = Inventory.at_start(world())
  expect inventory.counts == [0, 2, 0]
  expect inventory.has_all([]) and inventory.has_all([bombs(2)])
  expect not inventory.has_all([bombs(3)]) and not inventory.has_all([bombs(1), dash()])
}

test "she can spend all that she has, and no more" {
  inventory = Inventory.at_start(world())
  expect inventory.after_spending([bombs(2)]) is some(left) and left.counts == [0, 0, 0]
  expect inventory.after_spending([bombs(3)]) is none
  expect inventory.after_spending([bombs(2), bombs(1)]) is none
}

test "what she can't carry is lost" {
  var inventory = Inventory.at_start(world())
  for _ in 0..2 { inventory.add(world(), [dash(), bombs(2), coins(500)]) }
  expect inventory.counts == [1, 3, 1000]
}
