// A slow, plain way to find a map's fastest time and to judge a route. It's written from the words
// of SPEC.md and README.md, and calls none of the program's code. random_maps.tests has its maps.
import random

const item_names: List<Text> = ["dash", "hook", "bomb", "coin"]  // The first two are abilities.
pub const capacities: List<Int> = [1, 1, 2, 1000]
pub const attempts = 7

// The lists have a count for each item. The trick is a position in the Sketch's `landed`.
pub data Cost { time: Int, needs: List<Int>, spends: List<Int>, trick: Int?, miss: Int }
pub data Door { from: Int, to: Int, is_two_way: Bool, cost: Cost }
pub data Prize { room: Int, is_objective: Bool, gives: List<Int>, cost: Cost }

pub data Sketch {
  reloads: List<Int?>,
  landed: List<Int>,
  doors: List<Door>,
  prizes: List<Prize>,
  starts_with: List<Int>,
  finish: Int?,
  left_out: List<Int> = [],       // the tricks that are named after --without, in the map's order
  practiced: (Int, Int)? = none,  // a trick, and a percentage to use in place of its record
}

pub fn Sketch.with_percent(self, trick: Int, percent: Int) -> Sketch {
  Sketch { ..self, practiced: (trick, percent) }
}

pub fn Sketch.with_mastered(self, trick: Int) -> Sketch { @with_percent(trick, 100) }

pub fn Sketch.text(self) -> Text {
  var text = "ability dash, hook\nitem bomb max 2\nitem coin\n"
  for trick, landed in @landed { text.add("trick t{trick} {landed}/{attempts}\n") }
  for room, reload in @reloads {
    text.add("room r{room}\n")
    if reload is some(time) { text.add("checkpoint r{room} reload {time}\n") }
  }

  text.add("start r0{clause("with", @starts_with)}\n")
  if @finish is some(room) { text.add("finish r{room}\n") }
  for door in @doors {
    arrow = if door.is_two_way { "<->" } else { "->" }
    text.add("passage r{door.from} {arrow} r{door.to} {door.cost.text()}\n")
  }

  for at, prize in @prizes {
    kind = if prize.is_objective { "objective" } else { "pickup" }
    text.add("{kind} p{at} in r{prize.room} {prize.cost.text()}{clause("gives", prize.gives)}\n")
  }

  text
}

pub fn Sketch.options(self) -> Text {
  @left_out.reversed().map(trick => " --without t{trick}").join("")
}

fn Cost.text(self) -> Text {
  risk = if @trick is some(trick) { " trick t{trick} miss {@miss}" } else { "" }
  "{@time}{clause("needs", @needs)}{clause("spends", @spends)}{risk}"
}

fn clause(keyword: Str, counts: [Int]) -> Text {
  var parts = List<Text>()
  for item, count in counts {
    if count > 0 { parts.push("{count} {item_names[item]}") }
  }

  if parts.is_empty() { "" } else { " {keyword} {parts.join(", ")}" }
}

pub data Position { room: Int, checkpoint: Int?, counts: List<Int>, collected: List<Bool> }

pub fn Sketch.fastest_time(self) -> Int? {
  @earliest_times()
    .filter_map((position, time) => if @is_done(position) { some(time) } else { none })
    .min()
}

fn Sketch.start(self) -> Position {
  collected = @prizes.map(_ => false)
  @enter(Position { room: 0, checkpoint: none, counts: @starts_with, collected }, 0)
}

// Tries every move from every position, until no position can be reached any sooner.
fn Sketch.earliest_times(self) -> Map<Position, Int> {
  var times = Map.of_pairs([(@start(), 0)]), pending = Deque<Position>()
  pending.push_back(@start())
  while pending.pop_front() is some(here) {
    for (next, cost, _) in @moves_from(here) {
      time = times[here] + cost
      if times.get(next) is some(known) and known <= time { continue }
      times[next] = time
      pending.push_back(next)
    }
  }

  times
}

// Returns the least time that's left from each position that she can get to, and finish from.
pub fn Sketch.times_left(self) -> Map<Position, Int> {
  var ways_in = Map<Position, List<(Position, Int)>>()
  var times = Map<Position, Int>(), pending = Deque<Position>()
  for here, _ in @earliest_times() {
    for (next, cost, _) in @moves_from(here) { ways_in.get_or_insert(next, []).push((here, cost)) }
    if @is_done(here) {
      times[here] = 0
      pending.push_back(here)
    }
  }

  while pending.pop_front() is some(here) {
    ways = ways_in.get(here) else continue
    for (before, cost) in ways {
      time = times[here] + cost
      if times.get(before) is some(known) and known <= time { continue }
      times[before] = time
      pending.push_back(before)
    }
  }

  times
}

fn Sketch.is_done(self, position: Position) -> Bool {
  for at, prize in @prizes {
    if prize.is_objective and not position.collected[at] { return false }
  }

  @finish is none or @finish == position.room
}

// A walk and a collection hold the position of their door or prize.
type Action = reload | walk(Int) | collect(Int)

// Returns where each move leads, its time, and what she does.
fn Sketch.moves_from(self, here: Position) -> List<(Position, Int, Action)> {
  var moves = List<(Position, Int, Action)>()
  if here.checkpoint is some(room) and @reloads[room] is some(reload) {
    moves.push((@enter(here, room), reload * 1000, :reload))
  }

  for at, door in @doors {
    (paid, time) = @pay(here, door.cost) else continue
    if door.from == here.room { moves.push((@enter(paid, door.to), time, :walk(at))) }
    if door.to == here.room and door.is_two_way {
      moves.push((@enter(paid, door.from), time, :walk(at)))
    }
  }

  for at, prize in @prizes {
    if prize.room != here.room or here.collected[at] { continue }
    (paid, time) = @pay(here, prize.cost) else continue
    var next = paid
    next.collected[at] = true
    for item, edit count in next.counts { count = min(count + prize.gives[item], capacities[item]) }
    moves.push((next, time, :collect(at)))
  }

  moves
}

fn Sketch.enter(self, from: Position, room: Int) -> Position {
  Position { ..from, room, checkpoint: if @reloads[room] is none { from.checkpoint } else { room } }
}

fn Sketch.pay(self, here: Position, cost: Cost) -> (Position, Int)? {
  var paid = here
  for item, edit count in paid.counts {
    if count < cost.needs[item] or count < cost.spends[item] { return none }
    count -= cost.spends[item]
  }

  trick = cost.trick else return (paid, cost.time * 1000)
  (landed, tries) = match @practiced {
    some((which, percent)) if which == trick => (percent, 100)
    else => (@landed[trick], attempts)
  }

  if landed == 0 or @left_out.has(trick) { return none }
  misses = F64(tries) / F64(landed) - 1.0
  retries = (misses * F64(cost.miss * 1000)).round().to_int() else panic("it's a small number")
  (paid, cost.time * 1000 + retries)
}

// Plays a printed route, as a runner would. Each row has single spaces, and has to be just what
// some move that's open to her would print. Returns the time that's expected and the time with no
// misses, or none if she's stuck or isn't done.
pub fn Sketch.follow(self, rows: [Text]) -> (Int, Int)? {
  var here = @start(), clock = 0, clean = 0
  for row in rows {
    (next, time, action) = try @moves_from(here).first_where(
      ((next, time, action)) => row
        == "{timer(clock + time)} {timer(time)} {@words(here, next, time, action)}"
    )
    clock += time
    clean += @cost_of(action).map(cost => cost.time * 1000) else time
    here = next
  }

  if @is_done(here) { (clock, clean) } else { none }
}

// Returns whether any moves at all lead to her collecting this prize.
pub fn Sketch.can_collect(self, prize: Int) -> Bool {
  @earliest_times().any((position, _) => position.collected[prize])
}

pub fn timer(millis: Int) -> Text {
  "{millis / 60_000}:{(millis / 1000 % 60).zero_pad(2)}.{(millis % 1000).zero_pad(3)}"
}

fn Sketch.cost_of(self, action: Action) -> Cost? {
  match action {
    :reload => none
    :walk(at) => @doors[at].cost
    :collect(at) => @prizes[at].cost
  }
}

// A row's move and its notes.
fn Sketch.words(self, here: Position, next: Position, time: Int, action: Action) -> Text {
  cost = @cost_of(action) else return "RETURN to r{next.room}"
  var notes = List<Text>(), move = "go to r{next.room}"
  if cost.trick is some(trick) {
    percent = (F64(@landed[trick]) / F64(attempts) * 100.0).round()
    notes.push("t{trick} at {percent}%, retries {timer(time - cost.time * 1000)}")
  }

  notes += [clause("needs", cost.needs), clause("spends", cost.spends)]
  if action is :collect(at) {
    move = if @prizes[at].is_objective { "OBJECTIVE p{at}" } else { "pick up p{at}" }
    notes.push(clause("gives", @prizes[at].gives))
  } else {
    if @reloads[next.room] is not none { notes.push("checkpoint") }
    if @meaning(here, move)?.2 != action {
      way = @walks(here, next.room).find_where(walk => walk?.2 == action) else panic("it's open")
      move.add(" way {way + 1}")
    }
  }

  listed = notes.filter(note => not note.is_empty()).map(note => note.trim()).join("; ")
  "{move} {listed}".trim().replace("1 dash", "dash").replace("1 hook", "hook")
}

// A route of her own, as far as it has been read. `rows` are its table's, with single spaces.
pub data Run {
  here: Position,
  clock: Int = 0,
  rows: List<Text> = [],
  retries: List<Int?>,  // for each trick, none if it isn't used
}

fn Sketch.new_run(self) -> Run { Run { here: @start(), retries: @landed.map(_ => none) } }

pub type Verdict = timed(Run) | refused(line: Int) | stops_short

// Reads a route with no comments or blank lines.
pub fn Sketch.judge(self, route: Str) -> Verdict {
  var run = @new_run()
  for at, line in route.lines() { run = @after_line(run, line) else return :refused(at + 1) }

  if @is_done(run.here) { :timed(run) } else { :stops_short }
}

fn Sketch.after_line(self, before: Run, line: Str) -> Run? {
  if @finish is none and @is_done(before.here) { return none }
  (next, time, action) = try @meaning(before.here, line)
  var run = Run { ..before, here: next, clock: before.clock + time }
  run.rows.push("{timer(run.clock)} {timer(time)} {@words(before.here, next, time, action)}")
  if @cost_of(action) is some(cost) and cost.trick is some(trick) {
    run.retries[trick] = (run.retries[trick] else 0) + time - cost.time * 1000
  }

  run
}

// Returns none if she can't do what the line says.
fn Sketch.meaning(self, here: Position, line: Str) -> (Position, Int, Action)? {
  match line.words().list() {
    ["go", "to", room] =>
      @walks(here, number_in(room)).filter_map(walk => walk).min_by(walk => walk.1)
    ["go", "to", room, "way", nth] => try @walks(here, number_in(room)).get((try nth.to_int()) - 1)
    ["pick", "up", prize] | ["OBJECTIVE", prize] =>
      @moves_from(here).first_where(move => move.2 == :collect(number_in(prize)))
    ["RETURN", "to", room] =>
      @moves_from(here).first_where(move => move.2 == :reload and move.0.room == number_in(room))
    else => none
  }
}

fn number_in(name: Str) -> Int {
  name[1..].to_int() else panic("a name is a letter and a number")
}

// Has an entry for each door from here to that room, which is none if she can't use it.
fn Sketch.walks(self, here: Position, to: Int) -> List<(Position, Int, Action)?> {
  var walks = List<(Position, Int, Action)?>()
  for at, door in @doors {
    if (door.from, door.to) == (here.room, to)
        or (door.is_two_way and (door.to, door.from) == (here.room, to)) {
      walks.push(
        @pay(here, door.cost).map(((paid, time)) => (@enter(paid, to), time, Action.walk(at)))
      )
    }
  }

  walks
}

// Returns the whole percentages above her record at which some route beats this saved one.
pub fn Sketch.winning_percents(self, trick: Int, saved: Str) -> List<Int> {
  List.filled_by(101, percent => percent).filter(percent => {
    if percent * attempts <= @landed[trick] * 100 { return false }
    practiced = @with_percent(trick, percent)
    :timed(plan) = practiced.judge(saved) else panic("practice closes no way")
    practiced.fastest_time() is some(time) and time < plan.clock
  })
}

// Returns the least time for a saved route with the trick mastered, if one door that takes the
// trick may replace any stretch of it that has no pickup.
pub fn Sketch.time_with_a_shortcut(self, trick: Int, saved: Str) -> Int {
  (lines, mastered) = (saved.lines().map(line => "{line}"), @with_mastered(trick))
  var routes = List<List<Text>>(), run = @new_run()
  routes.push(lines)
  for from, line in lines {
    for (next, _, action) in mastered.moves_from(run.here) {
      if action is not :walk(_) or @cost_of(action)?.trick != trick { continue }
      way = mastered.walks(run.here, next.room).find_where(walk => walk?.2 == action) else continue
      for to in from..lines.size {
        if not lines[to].contains(" to ") { break }
        if lines[to].words().get(2) != "r{next.room}" { continue }
        routes.push(lines[..from] + ["go to r{next.room} way {way + 1}"] + lines[to + 1..])
      }
    }

    run = @after_line(run, line) else panic("the route is timed")
  }

  times = routes.filter_map(route => match mastered.judge(route.join("\n")) {
    :timed(done) => some(done.clock)
    else => none
  })

  times.min() else panic("practice closes no way")
}

// Each `go to` has a number exactly where several doors lead that way. The route has to be timed.
pub fn Sketch.numbers_just_the_choices(self, route: Str) -> Bool {
  var run = @new_run()
  for line in route.lines() {
    if line.words().list() is ["go", "to", room, ..]
        and line.contains(" way ") != (@walks(run.here, number_in(room)).size > 1) {
      return false
    }

    run = @after_line(run, line) else panic("the route is timed")
  }

  true
}

// Wanders at random, and now and then writes a line that she couldn't run.
pub fn Sketch.random_route(self, seed: Int) -> Text {
  var rng = random.new(seed), run = @new_run(), text = ""
  for _ in 0..400 {
    if @is_done(run.here) and rng.chance(0.8) { break }
    (room, prize) = (rng.below(@reloads.size), rng.below(@prizes.size))
    line = match rng.below(6) {
      0 | 1 => "go to r{room}"
      2 => "go to r{room} way {1 + rng.below(3)}"
      3 => "pick up p{prize}"
      4 => "OBJECTIVE p{prize}"
      else => "RETURN to r{room}"
    }

    if @after_line(run, line) is some(next) {
      run = next
    } else if not rng.chance(if @is_done(run.here) { 0.5 } else { 0.003 }) {
      continue
    }

    text.add("{line}\n")
  }

  text
}

// The lines that follow her table.
pub fn differences(plan: Run, own: Run) -> List<Text> {
  tricks = List.filled_by(own.retries.size, at => at)
  misses = tricks
    .filter_map(at => own.retries[at].map(time => (-time, at)))
    .filter(each => each.0 < 0)
    .sorted()
    .map(each => "t{each.1} {timer(-each.0)}")
  (plan_uses, she_uses) =
    (plan.retries.map(time => time is not none), own.retries.map(time => time is not none))
  lists: List<(Text, List<Text>)> = [
    ("Your misses cost", misses),
    ("Only the plan picks up", names_only_in("p", plan.here.collected, own.here.collected)),
    ("Only you pick up", names_only_in("p", own.here.collected, plan.here.collected)),
    ("Only the plan uses", names_only_in("t", plan_uses, she_uses)),
    ("Only you use", names_only_in("t", she_uses, plan_uses)),
  ]
  lists.filter(list => not list.1.is_empty()).map(list => "{list.0}: {list.1.join(", ")}")
}

fn names_only_in(letter: Str, these: [Bool], those: [Bool]) -> List<Text> {
  List
    .filled_by(these.size, at => at)
    .filter(at => these[at] and not those[at])
    .map(at => "{letter}{at}")
}
