// The budget has to limit a search's time, whatever the map. A test measures CPU time by counting
// calls and loop passes, so these give the same result on every machine.
import tasks
import ./map_file
import ./model
import ./search { search }

const steps = 200_000

// Fails the test if the search does more work than its steps, and one pass over the map, allow.
// Half a microsecond a step is over four times what the plain random maps take.
fn expect_work_in_proportion(text: Str) {
  world = map_file.parse(text)
  var trial_run = Budget.new(steps)
  _ = search(world, edit trial_run)
  charged = steps - trial_run.steps_left + world.size()
  tasks.isolated(limits: tasks.Limits { cpu: :total(1us * charged / 2) }, () => {
    var budget = Budget.new(steps)
    _ = search(world, edit budget)
  })
}

fn lines(count: Size, line: fn(Size) -> Text) -> Text {
  List.filled_by(count, at => "{line(at)}\n").join("")
}

test "a thousand abilities don't slow down each step" {
  expect_work_in_proportion(lines(1_000, at => "ability f{at}") + model.random_toll_road(1).text())
}
