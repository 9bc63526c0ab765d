import ./map_file
import ./model { Sketch }
import ./random_maps { random_market, random_sketch, random_toll_road }

// Makes one sweep of each width, with no route to beat, and expects the model's time from each that
// says it tried everything. Returns the widest one that missed that time.
fn widest_miss(sketch: Sketch, tactic: Tactic) -> Int {
  (world, fastest) = (map_file.parse(sketch.text()), sketch.fastest_time())
  atlas = Atlas.new(world)
  var budget = Budget.new(100_000_000), widest = 0
  bound = Bound.new(world, atlas, edit budget) else return 0
  for width in [1, 2, 3, 4, 8, 16, 32, 64, 1024] {
    var record: Record? = none
    is_complete = sweep(world, atlas, bound, width, tactic, edit record, edit budget)
    if is_complete { expect record?.time == fastest }
    if record?.time != fastest { widest = width }
    expect is_complete or width < 1024
  }

  widest
}

test "a sweep that loses the fastest route to a full room says so" {
  tactic = each(Tactic.hurry, Tactic.hurry_warily)
  expect List.filled_by(40, seed => widest_miss(random_toll_road(seed), tactic)).has(64)
}

test "a sweep that loses the fastest route to a full layer says so" {
  tactic = each(Tactic.hurry, Tactic.hurry_warily)
  expect List.filled_by(40, seed => widest_miss(random_market(seed), tactic)).has(64)
}

test "a sweep of any map is only complete if it has the fastest time" (seed: u32) {
  tactic = each(Tactic.hurry, Tactic.hurry_warily)
  _ = widest_miss(random_sketch(seed), tactic)
}
