// The budget has to limit a search's time, whatever the map. A test measures CPU time by counting
// calls and loop passes, so these give the same result on every machine.
import random
import tasks
import ./map_file
import ./random_maps { random_market, random_quest, random_sketch, random_toll_road }
import ./search { search }

const steps = 200_000

// Fails the test if the search does more work than its steps, and one pass over the map, allow.
// Half a microsecond a step is over four times what the plain random maps take.
fn expect_work_in_proportion(text: Str) {
  world = map_file.parse(text)
  var trial_run = Budget.new(steps)
  _ = search(world, edit trial_run)
  charged = steps - trial_run.steps_left + world.size()
  steps_left = tasks.isolated(limits: tasks.Limits { cpu: :total(1us * charged / 2) }, () => {
    var budget = Budget.new(steps)
    _ = search(world, edit budget)
    budget.steps_left
  })

  expect steps_left == trial_run.steps_left
}

fn lines(count: Size, line: fn(Size) -> Text) -> Text {
  List.filled_by(count, at => "{line(at)}\n").join("")
}

fn steps_charged(text: Str) -> Int {
  var budget = Budget.new(steps)
  _ = search(map_file.parse(text), edit budget)
  steps - budget.steps_left
}

test "a two-way passage from a room to itself is charged as two passages" {
  map = "room a, b\nstart a\nfinish b\npassage a -> b 5\n"
  one_way = "passage a -> a 1\n"
  two_way = steps_charged("{map}passage a <-> a 1")
  expect two_way == steps_charged(map + one_way + one_way)
  expect two_way > steps_charged(map + one_way)
}

test "a thousand abilities don't slow down each step" {
  expect_work_in_proportion(lines(1_000, at => "ability f{at}") + random_toll_road(1).text())
}

// The ways that a map can name a great many things.
type Clutter = none_at_all | abilities | keys | long_lists

// Adds lines before and after a random map, which don't change its fastest time.
fn Clutter.around(self, text: Str) -> Text {
  count = 1_000
  abilities = lines(count, at => "ability f{at}")
  all = List.filled_by(count, at => "f{at}").join(", ")
  match self {
    :none_at_all => text
    :abilities => abilities + text
    :keys => lines(count, at => "item f{at}") + text + "room far\npassage far -> far 0 spends {all}"
    :long_lists => "{abilities}{text}pickup all in r0 0 gives {all}\n"
      + lines(20, _ => "passage r0 -> r0 0 needs {all}")
  }
}

test "however many things a map names, the work is in proportion to the steps" {
  set_time_limit(120s)
  (clutter, seed) = (each(Clutter.all), each(0..3))
  sketch =
    each(random_sketch(seed), random_toll_road(seed), random_market(seed), random_quest(seed))
  expect_work_in_proportion(clutter.around(sketch.text()))
}

test "however many things a map names, it has the model's fastest time" {
  set_time_limit(120s)
  clutter = each(Clutter.all)
  for seed in 0..6 {
    for sketch in [random_sketch(seed), random_toll_road(seed)] {
      var budget = Budget.new(100_000_000)
      outcome = search(map_file.parse(clutter.around(sketch.text())), edit budget)
      expect outcome.is_finished and outcome.route?.expected_time() == sketch.fastest_time()
    }
  }
}

// A hub with this many side rooms, each with an objective. Each room opens with the reward from the
// one before it, and the map lists them in any order. `door` and `reward` give a room's clauses.
fn story(length: Size, seed: Int, door: fn(Size) -> Text, reward: fn(Size) -> Text) -> Text {
  var rng = random.new(seed), order = List.filled_by(length, at => at)
  rng.shuffle(edit order)
  var text = "room hub\nstart hub\n"
  for at in order {
    clause = if at == 0 { "" } else { door(at) }
    text.add(
      "room r{at}\npassage hub <-> r{at} 1 {clause}\nobjective o{at} in r{at} 1 {reward(at)}\n"
    )
  }

  text
}

test "a long story of doors that each take one more star doesn't slow down each step" {
  expect_work_in_proportion(
    "item star\n" + story(1_000, 1, at => "needs {at} star", _ => "gives star")
  )
}

test "however one find leads to the next, the work is in proportion to the steps" {
  set_time_limit(120s)
  (length, seed) = (each(30, 150, 1_000), each(0..2))
  expect_work_in_proportion(
    each(
      "item star\n" + story(length, seed, at => "needs {at} star", _ => "gives star"),
      "item coin\n"
        + story(length, seed, at => "spends {at * 50} coin", at => "gives {(at + 1) * 50} coin"),
      lines(length, at => "ability f{at}")
        + story(length, seed, at => "needs f{at - 1}", at => "gives f{at}"),
      lines(length, at => "item k{at}")
        + story(length, seed, at => "spends k{at - 1}", at => "gives k{at}"),
      "item star\n" + story(
        length,
        seed,
        _ => "",
        at => if at == 0 { "gives star" } else { "needs {at} star gives star" },
      ),
    )
  )
}
