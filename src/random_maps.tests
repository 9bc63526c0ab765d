// Random maps of several shapes, each as a Sketch that the model can solve.
import random { Rng }
import ./model { Cost, Door, Prize, Sketch, attempts, capacities }

pub fn random_sketch(seed: Int) -> Sketch {
  var rng = random.new(seed)
  rooms = 2 + rng.below(6)
  reloads = List.filled_by(rooms, _ => if rng.chance(0.3) { some(rng.below(6)) } else { none })
  landed = List.filled_by(3, _ => rng.below(attempts + 1))

  // The first doors join each room to an earlier one, so that many maps can be completed.
  doors = List.filled_by(rooms - 1 + rng.below(7), at => Door {
    from: rng.below(min(at + 1, rooms)),
    to: if at + 1 < rooms { at + 1 } else { rng.below(rooms) },
    is_two_way: rng.chance(0.7),
    cost: random_cost(edit rng),
  })

  prizes = List.filled_by(1 + rng.below(6), at => Prize {
    room: rng.below(rooms),
    is_objective: at == 0 or rng.chance(0.3),
    gives: random_counts(edit rng, 0.4),
    cost: random_cost(edit rng),
  })

  finish = if rng.chance(0.6) { some(rng.below(rooms)) } else { none }
  Sketch { reloads, landed, doors, prizes, starts_with: [0, 0, rng.below(3), 0], finish }
}

// A random map with more doors, which are quick but take a trick that's costly to miss.
pub fn random_playground(seed: Int) -> Sketch {
  var sketch = random_sketch(seed), rng = random.new(seed + 1)
  rooms = sketch.reloads.size
  for _ in 0..8 {
    cost = Cost { ..random_cost(edit rng), time: rng.below(3), trick: rng.below(3), miss: 60 }
    sketch.doors.push(Door { from: rng.below(rooms), to: rng.below(rooms), is_two_way: true, cost })
  }

  sketch
}

// Leaves out any one, two or three of its tricks.
pub fn random_race(seed: Int) -> Sketch {
  Sketch {
    ..random_sketch(seed),
    left_out: [0, 1, 2].filter(at => ((1 + seed % 7) >> at) % 2 == 1),
  }
}

// A corridor where coins buy time at every door, and most at the last. She can reach a room with
// any of up to 100 purses, and the quickest of those are the poorest.
pub fn random_toll_road(seed: Int) -> Sketch {
  var rng = random.new(seed)
  (last, purse) = (5 + rng.below(25), 10 + rng.below(90))
  var doors = List<Door>()
  for from in 0..last {
    is_last = from + 1 == last
    toll = if is_last { purse - rng.below(5) } else { 1 + rng.below(6) }
    for cost in [priced(1, toll), priced(if is_last { 500 } else { 1 + toll + rng.below(2) }, 0)] {
      doors.push(Door { from, to: from + 1, is_two_way: false, cost })
    }
  }

  Sketch {
    reloads: List.filled(last + 1, none),
    landed: [],
    doors,
    prizes: [],
    starts_with: coins(purse),
    finish: last,
  }
}

// A room with up to 9 piles of coins, and a door that takes most of them. There are up to 126 ways
// to choose as many piles, and the quickest piles are the smallest.
pub fn random_market(seed: Int) -> Sketch {
  var rng = random.new(seed)
  prizes = List.filled_by(6 + rng.below(4), _ => {
    pile = 1 + rng.below(20)
    Prize { room: 0, is_objective: false, gives: coins(pile), cost: priced(pile / 2 + 3, 0) }
  })

  toll = prizes.sum(prize => prize.gives[3]) * (5 + rng.below(4)) / 10
  Sketch {
    reloads: [none, none],
    landed: [],
    doors: [Door { from: 0, to: 1, is_two_way: false, cost: priced(1, toll) }],
    prizes,
    starts_with: coins(0),
    finish: 1,
  }
}

// Up to 22 objectives, which is more than the bound has waypoints. Each gives a coin, and needs
// nearly all of the earlier ones' coins, which keeps the orders few enough to try.
pub fn random_quest(seed: Int) -> Sketch {
  var rng = random.new(seed)
  rooms = 3 + rng.below(4)
  reloads = List.filled_by(rooms, _ => if rng.chance(0.3) { some(rng.below(6)) } else { none })
  doors = List.filled_by(rooms, from => Door {
    from,
    to: (from + 1) % rooms,
    is_two_way: rng.chance(0.5),
    cost: priced(rng.below(10), 0),
  })

  prizes = List.filled_by(7 + seed % 16, at => Prize {
    room: rng.below(rooms),
    is_objective: true,
    gives: coins(1),
    cost: Cost { ..priced(rng.below(10), 0), needs: coins(max(at - 1, 0)) },
  })

  finish = if rng.chance(0.5) { some(rng.below(rooms)) } else { none }
  Sketch { reloads, landed: [], doors, prizes, starts_with: coins(0), finish }
}

// A few rooms with many ways forward, most of which take one trick. Different routes win at
// different percentages, and some tie but for how their retries are rounded.
pub fn random_ledges(seed: Int) -> Sketch {
  var rng = random.new(seed)
  last = 2 + rng.below(2)
  doors = List.filled_by(last + 4 + rng.below(8), at => {
    from = if at < last { at } else { rng.below(last) }
    to = if at < last { at + 1 } else { from + 1 + rng.below(last - from) }
    (pace, miss) =
      [(8, 0), (2, 1), (2, 1), (1, 4), (0, 40)][if at < last { 0 } else { rng.below(5) }]
    cost = Cost {
      ..priced(pace * (to - from) + rng.below(2), 0),
      trick: if miss > 0 { some(0) } else { none },
      miss: miss * (to - from),
    }

    Door { from, to, is_two_way: false, cost }
  })

  Sketch {
    reloads: List.filled(last + 1, none),
    landed: [rng.below(4)],
    doors,
    prizes: [],
    starts_with: coins(0),
    finish: last,
  }
}

fn coins(count: Int) -> List<Int> { [0, 0, 0, count] }

fn priced(time: Int, toll: Int) -> Cost {
  Cost { time, needs: coins(0), spends: coins(toll), trick: none, miss: 0 }
}

fn random_cost(edit rng: Rng) -> Cost {
  Cost {
    time: rng.below(10),
    needs: random_counts(edit rng, 0.08),
    spends: [0, 0] + random_counts(edit rng, 0.12)[2..],
    trick: if rng.chance(0.25) { some(rng.below(3)) } else { none },
    miss: rng.below(5),
  }
}

fn random_counts(edit rng: Rng, chance: F64) -> List<Int> {
  capacities.map(most => if rng.chance(chance) { 1 + rng.below(min(most, 2)) } else { 0 })
}
