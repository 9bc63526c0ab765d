import ./map_file
import ./model
import ./world { PassageId }

fn fastest_route(world: World) -> Route? {
  var budget = Budget.new(1_000_000)
  search(world, edit budget).route
}

fn ranking_of(text: Str, steps: Size = 1_000_000) -> List<Advice> {
  world = map_file.parse(text)
  rank_tricks(world, fastest_route(world) else panic("the map has a route"), steps)
}

const course = """
  room a, b, c
  trick hop 1/2
  trick solid 9/9
  trick slow 1/2
  trick clip 0/10
  start a
  finish c
  passage a -> b 4 trick hop miss 2
  passage b -> c 20 trick solid
  passage b -> c 30 trick slow
  passage b -> c 5 trick clip miss 15
  """

test "a trick that isn't on the route can be the one to practice" {
  // At 50% the clip takes 20 seconds, which is only a tie.
  expect ranking_of(course) == [
    Advice {
      trick: TrickId(3),
      retry_time: 0,
      saving: 15_000,
      is_finished: true,
      reroute_percent: 51,
    },
    Advice {
      trick: TrickId(0),
      retry_time: 2_000,
      saving: 2_000,
      is_finished: true,
      reroute_percent: none,
    },
    Advice {
      trick: TrickId(2),
      retry_time: 0,
      saving: 0,
      is_finished: true,
      reroute_percent: none,
    },
  ]
}

test "with no budget, it still counts the retries on today's route" {
  expect ranking_of(course, steps: 0)
      .map(advice => (Int(advice.trick), advice.saving, advice.is_finished))
    == [(0, 2_000, false), (2, 0, false), (3, 0, false)]
}

test "a trick gets no credit for what's wrong with today's route" {
  world = map_file.parse(
    "room a, b\ntrick unused 1/2\nstart a\nfinish b\npassage a -> b 9\npassage a -> b 1"
  )
  slow = replay(world, [:walk(PassageId(0))]) else panic("that's legal")
  expect rank_tricks(world, slow, 1_000).map(advice => advice.saving) == [0]
}

test "each saving is the model's, on random maps" {
  var reroutes = 0
  for seed in 3_000..6_000 {
    sketch = model.random_sketch(seed)
    today = sketch.fastest_time() else continue
    ranking = ranking_of(sketch.text())
    expect ranking.size == sketch.landed.count(landed => landed < model.attempts)
    for advice in ranking {
      var practiced = copy sketch
      practiced.landed[Int(advice.trick)] = model.attempts
      expect advice.is_finished
      expect (seed, some(today - advice.saving)) == (seed, practiced.fastest_time())
      if advice.reroute_percent is not none { reroutes += 1 }
    }
  }

  expect reroutes > 50
}
