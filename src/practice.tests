import ./map_file
import ./random_maps { random_sketch }
import ./search { search }
import ./trials { try_mastering }

test "whatever the budget, a saving is the model's if it's certain, and otherwise no more" {
  var uncertain_reroutes = 0
  for seed in 6_000..6_600 {
    sketch = random_sketch(seed)
    today = sketch.fastest_time() else continue
    world = map_file.parse(sketch.text())
    var plenty = Budget.new(1_000_000)
    route = search(world, edit plenty).route else panic("the model found a route")
    for trick in 0..sketch.landed.size {
      mastered = sketch.with_mastered(trick)
      saving = today - (mastered.fastest_time() else panic("practice closes no way"))
      for steps in 0..600 by 10 {
        var budget = Budget.new(steps)
        trial = try_mastering(world, TrickId(trick), route, edit budget)
        advice = advise(world, route, trial)
        expect advice.retry_time <= advice.saving <= saving
        if advice.is_finished {
          expect advice.saving == saving
          break
        }

        if advice.wins_from is not none { uncertain_reroutes += 1 }
      }
    }
  }

  expect uncertain_reroutes > 0
}
