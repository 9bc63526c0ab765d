// Finds the shortcuts that tricks would open along a route, while she collects the same pickups in
// the same order. One pass serves every trick, so it works where there are too many to search for.
// It only proposes moves, and a replay decides whether they're still a route.
import ./atlas { Atlas, Exit, expected_time }
import ./budget { Budget, OutOfBudget }
import ./legality { is_legal }
import ./route { Route, replay }
import ./runner { Runner }
import ./world { Move, PassageId, RoomId, TrickId, World }

// Like a search's entries, shortcuts are charged for the memory that they take.
const steps_per_shortcut = 32

// Walks that replace the route's moves `from..to`. One of them takes the trick.
data Shortcut { from: Size, to: Size, walks: List<Move> }

pub type Shortcuts { by_trick: SideTable<TrickId, List<Shortcut>> }

pub fn Shortcuts.new(world: World) -> Shortcuts {
  Shortcuts { by_trick: SideTable<TrickId, List<Shortcut>>.filled(world.tricks, []) }
}

// If the budget runs out, it adds those along the first part of the route.
pub fn Shortcuts.add_along(edit self, world: World, route: Route, edit budget: Budget) {
  (links, stations) = (Links.new(world), stations_of(world, route))
  var runner = Runner.at_start(world)
  for leg in legs_of(stations) {
    for step in route.steps[runner.moves.size..leg[0].position] {
      if not runner.play(world, step.move) { panic("a route keeps the rules") }
    }

    @add_leg(world, links, runner, leg, edit budget) catch OutOfBudget {} { return }
  }
}

// Where she is after this many of the route's moves, and her target then.
data Station { position: Size, room: RoomId, clock: Int }

fn stations_of(world: World, route: Route) -> List<Station> {
  var stations: List<Station> = [Station { position: 0, room: world.start, clock: 0 }]
  for at, step in route.steps {
    room = match step.move {
      :walk(id) => world.passages[id].to
      :collect(id) => world.pickups[id].room
      :return_to(id) => id
    }

    stations.push(Station { position: at + 1, room, clock: step.target })
  }

  stations
}

// Returns the longest stretches in which she isn't in any room twice. She only stays in a room or
// comes back to it for a pickup or a checkpoint, which a shortcut mustn't skip.
fn legs_of(stations: [Station]) -> List<[Station]> {
  var legs = List<[Station]>(), last_visits = Map<RoomId, Size>(), from: Size = 0
  for at, station in stations {
    if last_visits.get(station.room) is some(visit) and visit >= from {
      legs.push(stations[from..at])
      from = visit + 1
    }

    last_visits[station.room] = at
  }

  legs.push(stations[from..])
  legs.filter(leg => leg.size > 1)
}

type Exits = SideTable<RoomId, List<Exit>>

// The passages that she can attempt today, forward and in reverse, and those that take a trick.
type Links { out: Exits, back: Exits, risky: SideTable<RoomId, List<(PassageId, TrickId)>> }

fn Links.new(world: World) -> Links {
  var links = Links {
    out: Atlas.new(world).exits,
    back: Exits.filled(world.rooms, []),
    risky: SideTable<RoomId, List<(PassageId, TrickId)>>.filled(world.rooms, []),
  }

  for id: PassageId, passage in world.passages {
    if passage.terms.risk is some(risk) { links.risky[passage.from].push((id, risk.trick)) }
    time = expected_time(world, passage.terms) else continue
    links.back[passage.to].push(Exit { passage: id, to: passage.from, time })
  }

  links
}

// A trick's passage is a shortcut if she can get to it from the leg, take it without a miss and get
// back, in less time than the leg takes.
fn Shortcuts.add_leg(
  edit self,
  world: World,
  links: Links,
  runner: Runner,
  leg: [Station],
  edit budget: Budget,
) {
  (start, end) = (leg[0].clock, leg[leg.size - 1].clock)
  outward = side_paths(world, links.out, runner, leg, clock => clock - start, edit budget)
  onward = side_paths(world, links.back, runner, leg, clock => end - clock, edit budget)
  for room, there in outward {
    budget.spend(links.risky[room].size)
    for (id, trick) in links.risky[room] {
      passage = world.passages[id]
      back = onward.get(passage.to) else continue
      if there.time + passage.terms.time + back.time >= end - start { continue }
      if runner.inventory.lack(passage.terms) is not none { continue }
      walks =
        walks_to_leg(outward, room).reversed() + [:walk(id)] + walks_to_leg(onward, passage.to)
      budget.spend(steps_per_shortcut + walks.size)
      @by_trick[trick].push(Shortcut { from: there.position, to: back.position, walks })
    }
  }
}

// The quickest way between a room and one end of a leg. It meets the leg at `position`, and `via`
// is its next passage and room in that direction, unless the room is on the leg.
data SidePath { room: RoomId, time: Int, position: Size, via: (PassageId, RoomId)? = none }

fn is_quicker(a: SidePath, b: SidePath) -> Bool { a.time < b.time }

// Spreads out from the leg's rooms, for as long as the leg takes. It spends nothing, since the rest
// of the route may need it.
fn side_paths(
  world: World,
  exits: Exits,
  runner: Runner,
  leg: [Station],
  time_at: fn(Int) -> Int,
  edit budget: Budget,
) -> Map<RoomId, SidePath> {
  var paths = Map<RoomId, SidePath>(), queue = Heap<SidePath>()
  for Station { position, room, clock } in leg {
    paths[room] = SidePath { room, time: time_at(clock), position }
    queue.push(paths[room], is_quicker)
  }

  limit = leg[leg.size - 1].clock - leg[0].clock
  while queue.pop(is_quicker) is some(path) {
    if path.via is not none and paths.has(path.room) { continue }
    paths[path.room] = path
    budget.spend(exits[path.room].size + 1)
    for exit in exits[path.room] {
      (time, terms) = (path.time + exit.time, world.passages[exit.passage].terms)
      if time >= limit or paths.has(exit.to) { continue }
      if not terms.spends.is_empty() or not runner.inventory.has_all(terms.needs) { continue }
      queue.push(
        SidePath { ..path, room: exit.to, time, via: (exit.passage, path.room) },
        is_quicker,
      )
    }
  }

  paths
}

fn walks_to_leg(paths: Map<RoomId, SidePath>, from: RoomId) -> List<Move> {
  var walks = List<Move>(), room = from
  while paths[room].via is some((passage, next)) {
    walks.push(:walk(passage))
    room = next
  }

  walks
}

pub fn Shortcuts.has_any(self, trick: TrickId) -> Bool { not @by_trick[trick].is_empty() }

// Returns today's route with the trick's shortcuts, timed with the trick mastered. If together they
// spend too much or skip a checkpoint that she returns to, it has the best one that works by
// itself.
pub fn Shortcuts.route_with(
  self,
  mastered: World,
  trick: TrickId,
  today: [Move],
  edit budget: Budget,
) -> Route? {
  claim if succeeds and result is some(route) { is_legal(mastered, route.moves()) }

  plain = replay(mastered, today) else panic("today's route still works with a trick mastered")
  stations = stations_of(mastered, plain)
  gains = @by_trick[trick].filter_map(shortcut => {
    taken = shortcut.walks.sum(walk => {
      expected_time(mastered, mastered.terms(walk)) else panic("she can attempt its tricks")
    })

    time = stations[shortcut.to].clock - stations[shortcut.from].clock - taken
    if time > 0 { some(Gain { shortcut, time }) } else { none }
  })

  if replay(mastered, with_best_of(today, gains)) is some(route) { return route }
  for gain in gains.sorted_by(each => -each.time) {
    budget.spend(today.size + mastered.size()) catch _ { break }
    if replay(mastered, with_best_of(today, [gain])) is some(route) { return route }
  }

  none
}

data Gain { shortcut: read Shortcut, time: Int }

// Puts in the shortcuts that gain the most between them, and don't overlap.
fn with_best_of(today: [Move], gains: [Gain]) -> List<Move> {
  // For each position, the most that can be gained from there on, and the shortcut to take there.
  var most = List.filled(today.size + 1, 0), choices = List<Gain?>.filled(today.size, none)
  var pending = gains.sorted_by(gain => gain.shortcut.from)
  for at in reverse 0..today.size {
    most[at] = most[at + 1]
    while pending.last()?.shortcut.from == at and pending.pop() is some(gain) {
      if gain.time + most[gain.shortcut.to] <= most[at] { continue }
      most[at] = gain.time + most[gain.shortcut.to]
      choices[at] = gain
    }
  }

  var moves = List<Move>(), at = 0
  while at < today.size {
    if choices[at] is some(gain) {
      moves.extend(gain.shortcut.walks)
      at = gain.shortcut.to
    } else {
      moves.push(today[at])
      at += 1
    }
  }

  moves
}
