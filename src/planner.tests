import ./map_file
import ./model
import ./random_maps { random_sketch }
import ./route { replay }
import ./sample_maps { clip_and_toll }
import ./wins_from { WinsFrom }
import ./world { PassageId, TrickId }

fn fastest_route(world: World) -> Route? {
  var budget = Budget.new(1_000_000)
  search(world, edit budget).route
}

fn ranking_of(text: Str, steps: Size = 1_000_000) -> List<Advice> {
  world = map_file.parse(text)
  route = fastest_route(world) else panic("the map has a route")
  plan_practice(world, route, is_finished: true, steps).ranking
}

const course = """
  room a, b, c
  trick hop 1/2
  trick solid 9/9
  trick slow 1/2
  trick clip 0/10
  start a
  finish c
  passage a -> b 4 trick hop miss 2
  passage b -> c 20 trick solid
  passage b -> c 30 trick slow
  passage b -> c 5 trick clip miss 15
  """

test "a trick that isn't on the route can be the one to practice" {
  // At 50% the clip takes 20 seconds, which is only a tie.
  expect ranking_of(course) == [
    Advice {
      trick: TrickId(3),
      retry_time: 0,
      saving: 15_000,
      is_finished: true,
      wins_from: WinsFrom { percent: 51, is_lowest: true },
    },
    Advice {
      trick: TrickId(0),
      retry_time: 2_000,
      saving: 2_000,
      is_finished: true,
      wins_from: none,
    },
    Advice { trick: TrickId(2), retry_time: 0, saving: 0, is_finished: true, wins_from: none },
  ]
}

test "with no budget, it still counts the retries on today's route" {
  expect ranking_of(course, steps: 0)
      .map(advice => (Int(advice.trick), advice.saving, advice.is_finished))
    == [(0, 2_000, false), (2, 0, false), (3, 0, false)]
}

test "a trick gets no credit for what's wrong with today's route" {
  world = map_file.parse(
    "room a, b\ntrick unused 1/2\nstart a\nfinish b\npassage a -> b 9\npassage a -> b 1"
  )
  slow = replay(world, [:walk(PassageId(0))]) else panic("that's legal")
  planned = plan_practice(world, slow, is_finished: false, steps: 1_000)
  expect planned.route?.moves() == [:walk(PassageId(1))]
  expect planned.ranking.map(advice => advice.saving) == [0]
}

test "an earlier trick's saving is measured from a route that a later trick's search finds" {
  world = map_file.parse("""
    room a, b
    trick clip 0/2
    trick hop 1/2
    start a
    finish b
    passage a -> b 60
    passage a -> b 1 trick clip
    passage a -> b 5 trick hop
    """)
  slow = replay(world, [:walk(PassageId(0))]) else panic("that's legal")
  planned = plan_practice(world, slow, is_finished: false, steps: 1_000)
  expect planned.route?.expected_time() == 10_000
  expect planned.ranking.map(advice => (advice.saving, advice.wins_from?.percent))
    == [(9_000, some(11)), (5_000, none)]
}

test "each saving is the model's, on random maps" {
  var reroutes = 0
  for seed in 3_000..6_000 {
    sketch = random_sketch(seed)
    today = sketch.fastest_time() else continue
    ranking = ranking_of(sketch.text())
    expect ranking.size == sketch.landed.count(landed => landed < model.attempts)
    for advice in ranking {
      mastered = sketch.with_mastered(Int(advice.trick))
      expect advice.is_finished
      expect (seed, some(today - advice.saving)) == (seed, mastered.fastest_time())
      if advice.wins_from is not none { reroutes += 1 }
    }
  }

  expect reroutes > 50
}

test "a search that finds another route, and then runs out, isn't certain" {
  var answers = List
    .filled_by(200, steps => ranking_of(clip_and_toll, steps)[0])
    .map(advice => (advice.saving, advice.is_finished))
  answers.dedup()
  expect answers == [(0, false), (28_000, false), (56_000, true)]
}

fn wins_from_percent(record: Str, time: Int, miss: Int, walk: Int) -> Int? {
  ways = "passage a -> b {walk}\npassage a -> b {time} trick t miss {miss}"
  note = try ranking_of("room a, b\ntrick t {record}\nstart a\nfinish b\n{ways}")[0].wins_from
  expect note.is_lowest
  note.percent
}

test "another route can win from just above her record" {
  expect wins_from_percent("1/10", time: 2, miss: 1, walk: 10) == 12
  expect wins_from_percent("1/9", time: 2, miss: 1, walk: 9) == 13
  expect wins_from_percent("0/1", time: 2, miss: 0, walk: 10) == 1
  expect wins_from_percent("199/200", time: 2, miss: 1000, walk: 3) == 100
}

test "a trick beats a walk from the first percentage at which its misses cost less than it gains" {
  for miss in 1..=20 {
    for gain in 1..=20 {
      // At p%, the misses cost miss × (100 - p) / p.
      expect wins_from_percent("0%", time: 2, miss, walk: 2 + gain)
        == 100 * miss / (miss + gain) + 1
    }
  }
}
