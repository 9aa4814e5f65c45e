// Fits a rough log to connected roads, and finds where the fitted route passes a site.
//
// The route is the one with the lowest cost, which adds up the distance driven, the turns, how far
// each fix is from where the route puts the truck, and the fixes that it ignores. It's found by
// Viterbi's algorithm, which keeps the cheapest guesses at where the truck is, and moves them on
// one fix at a time.
import ./gaps { max_silence, position_error, reach }
import ./geo { origin, Point }
import ./logs { Fix }
import ./network { Decimeters, Network, Spot, decimeters, lane_of }
import ./roads { Direction }
import ./routing {
  Route, Search, Start, cheapest_routes, cheapest_routes_via, max_starts, turn_cost,
}

// A line across the road beside the site, just after `offset` along the segment's forward lane.
pub data Gate { segment: Size, offset: Decimeters }

pub fn Gate.on(network: Network, segment: Size, fraction: F64) -> Gate {
  lane = network.lanes[lane_of(segment, :forward)]
  Gate { segment, offset: min(decimeters(fraction * lane.line.length()), lane.length - 1) }
}

// The last spot before the gate, for a truck that's going one way.
fn Gate.spot(self, network: Network, direction: Direction) -> Spot {
  lane = lane_of(@segment, direction)
  offset = if direction is :forward { @offset } else { network.lanes[lane].length - 1 - @offset }
  Spot { lane, offset }
}

// The truck went through the gate between the fixes at these two indexes.
pub data Crossing { direction: Direction, first: Size, last: Size }

// `is_fitted[i]` says whether the route accounts for the time from fix i - 1 to fix i.
pub data Fit { crossings: List<Crossing>, is_fitted: List<Bool>, is_cut_short: Bool = false }

// A smaller move than this, in meters, is more likely to be the receiver's drift.
const min_move = 30.0

// The fit starts this many meters sooner than it has to, to learn which way the truck is going.
const lead_in = 300.0

// A guess may start four routes: with or without a turn, and with or without the latest fix.
const max_guesses = max_starts / 4
const max_extra_cost: Decimeters = 6_000

// A route that costs this much more than the best one may still be the real one. It's less than two
// turns, or a truck could be made to double back through any gate that it passed.
const benefit_of_doubt: Decimeters = 2 * turn_cost - 500

// The most work that a fit may do. A step is one look at a piece of road. It's a count and not a
// time, so that the same log always gives the same fit.
pub const step_limit = 100_000_000

// What else it takes to move the guesses on by one fix, which is most of the work on a plain map.
const steps_per_move = 200

// What has happened on the way to a guess.
type Event = crossed(Crossing) | ignored(Size)

// The truck was at `spot` from the fix at `arrived` to the one at `seen`. `trail` is the index of
// the latest event on the way there.
data Guess { spot: Spot, cost: Decimeters, arrived: Size, seen: Size, trail: Size? }

type Fitter {
  network: read Network,
  gate: Gate,
  log: [Fix],
  suspected: Direction?,
  search: Search,
  max_steps: Int,
  steps: Int = 0,
  trails: List<(Event, Size?)> = [],  // each with the index of the one before it
  fit: Fit,
}

// The log is in order of time. Only its parts near the network's center are fitted, and only until
// `max_steps` are used up.
//
// Each crossing in the `suspected` direction gets the benefit of the doubt. That finds one that the
// best route leaves out, if another route fits nearly as well.
pub fn fit(
  network: Network,
  gate: Gate,
  log: [Fix],
  max_steps: Int,
  suspected: Direction? = none,
) -> Fit {
  nothing = Fit { crossings: [], is_fitted: List.filled(log.size, false) }

  // A truck that could have reached the site between two fixes was within half its reach at one.
  halfway = reach(max_silence) / 2.0 + lead_in
  if log.all(fix => network.point_of(fix.position).distance_to(origin) > halfway) { return nothing }
  var fitter = Fitter {
    network,
    gate,
    log,
    suspected,
    search: Search(network),
    max_steps,
    fit: nothing,
  }

  var start = 0
  while start < log.size { start = fitter.follow(start) + 1 }
  fitter.fit.is_cut_short = not fitter.has_steps_left()
  fitter.fit
}

// Follows the truck from one fix for as long as it can, and returns the last fix that it reached.
// It steps over a single fix that fits nowhere, but never over a silence.
fn Fitter.follow(edit self, start: Size) -> Size {
  if not @has_steps_left() or not @is_near(start) { return start }
  var guesses = @first_guesses(start)
  if guesses.is_empty() { return start }

  // The guesses from before the latest move, in case that was only a bad fix.
  var doubters = List<Guess>()
  for next in start + 1..@log.size {
    Guess { arrived, seen, .. } = guesses[0]
    if next > seen + 2 or @log[next].at - @log[seen].at > max_silence { break }
    if not @has_steps_left() { break }
    if not @is_near(next) { continue }
    if @point(next).distance_to(@point(arrived)) < min_move {
      for edit guess in guesses { guess.seen = next }
    } else {
      doubters.retain(guess => @log[next].at - @log[guess.seen].at <= max_silence)
      moved = @advance(copy guesses + copy doubters, next)
      if moved.is_empty() { continue }
      doubters = guesses.map(guess => @ignoring(guess, next))
      guesses = moved
    }

    @fit.is_fitted[next] = next == seen + 1
  }

  @keep_events(guesses[0])
  guesses[0].seen
}

fn Fitter.has_steps_left(self) -> Bool { @steps < @max_steps }

// No route can be looked for without these, so the limit covers every search.
fn Fitter.spots_near(edit self, point: Point) -> List<Spot> {
  proved require @has_steps_left()

  @steps += @network.segments_near(point).size
  @network.spots_near(point)
}

fn Fitter.point(self, index: Size) -> Point { @network.point_of(@log[index].position) }

// Whether the truck could have been near the site between this fix and one beside it.
fn Fitter.is_near(self, index: Size) -> Bool {
  now = @log[index].at
  since = now - (@log.get(index - 1)?.at else now)
  until = (@log.get(index + 1)?.at else now) - now
  @point(index).distance_to(origin) <= reach(min(max(since, until), max_silence)) + lead_in
}

fn Fitter.first_guesses(edit self, index: Size) -> List<Guess> {
  proved require @has_steps_left()

  point = @point(index)
  spots = @spots_near(point)
  cheapest(spots.map(spot => {
    Guess { spot, cost: @misfit(spot, point), arrived: index, seen: index, trail: none }
  }))
}

// The cost of saying that a truck was at `spot` when it reported `point`. Being 15 m off costs as
// much as driving 15 m, and twice as far costs four times as much.
fn Fitter.misfit(self, spot: Spot, point: Point) -> Decimeters {
  decimeters(@network.distance(spot, point).powi(2) / 15.0)
}

// Ignoring a fix costs more than the worst misfit, and more than any side trip that a plow is
// likely to have made in the time.
fn Fitter.ignoring(edit self, guess: Guess, index: Size) -> Guess {
  seconds = (@log[index].at - @log[guess.seen].at).float_seconds()
  cost = guess.cost + decimeters(max(300.0, 30.0 * seconds))
  Guess { ..guess, cost, trail: @extend_trail(guess.trail, :ignored(index)) }
}

// Moves the guesses on to the fix at `next`. The list is empty if the roads can't lead there in
// time.
fn Fitter.advance(edit self, guesses: [Guess], next: Size) -> List<Guess> {
  proved require @has_steps_left()

  point = @point(next)

  // The truck may also not have moved, which is how a fix can fall behind the one before it.
  var targets = @spots_near(point)
  for guess in guesses {
    if @network.distance(guess.spot, point) <= position_error { targets.push_unique(guess.spot) }
  }

  origins = @with_turns(guesses)
  @steps += steps_per_move + origins.size * targets.size
  var moved = List<Guess>()
  for i, found in @routes_between(origins, targets, next) {
    route = found else continue
    from = origins[route.start]
    @steps += route.stretches.size
    var trail = from.trail
    for direction in @crossings_on(route) {
      @steps += from.seen - from.arrived
      crossing = Crossing { direction, first: @last_fix_before_gate(from), last: next }
      trail = @extend_trail(trail, :crossed(crossing))
    }

    cost = route.cost + @misfit(targets[i], point)
    moved.push(Guess { spot: targets[i], cost, arrived: next, seen: next, trail })
  }

  cheapest(moved)
}

// The cheapest route to each target, unless it's too long to drive by the fix at `next`. Its cost
// includes its origin's.
fn Fitter.routes_between(edit self, origins: [Guess], targets: [Spot], next: Size) -> List<Route?> {
  lowest = origins.map(guess => guess.cost).min() else panic("there's always a guess")
  starts = origins.map(guess => Start { spot: guess.spot, cost: guess.cost - lowest })
  max_cost = origins.map(guess => guess.cost - lowest + @max_length(guess, next) + turn_cost).max()
    else panic("there's always a guess")

  var best: List<Route?> = List.filled(targets.size, none)
  direct = cheapest_routes(@network, edit @search, edit @steps, starts, targets, max_cost)
  @keep_cheaper(edit best, direct, origins, next, added_cost: lowest)
  if @suspected is some(direction) {
    via = @gate.spot(@network, direction)
    passing =
      cheapest_routes_via(@network, edit @search, edit @steps, starts, via, targets, max_cost)
    @keep_cheaper(edit best, passing, origins, next, added_cost: lowest - benefit_of_doubt)
  }

  best
}

fn Fitter.keep_cheaper(
  self,
  edit best: [Route?],
  take routes: List<Route?>,
  origins: [Guess],
  next: Size,
  added_cost: Decimeters,
) {
  for i, found in take routes {
    var route = found else continue
    route.cost += added_cost
    if route.length() > @max_length(origins[route.start], next) { continue }
    if best[i] is some(known) and known.cost <= route.cost { continue }
    best[i] = route
  }
}

fn Fitter.max_length(self, from: Guess, next: Size) -> Decimeters {
  decimeters(reach(@log[next].at - @log[from.seen].at) + min_move)
}

fn Fitter.with_turns(self, guesses: [Guess]) -> List<Guess> {
  var all = copy guesses
  for guess in guesses {
    spot = @network.turned(guess.spot) else continue
    all.push(Guess { ..guess, spot, cost: guess.cost + turn_cost })
  }

  all
}

fn Fitter.crossings_on(self, route: Route) -> List<Direction> {
  var directions = List<Direction>()
  for stretch in route.stretches {
    for direction in Direction.all {
      Spot { lane, offset } = @gate.spot(@network, direction)
      if stretch.lane == lane and stretch.from <= offset < stretch.to { directions.push(direction) }
    }
  }

  directions
}

// For a truck that goes through the gate as it leaves a guess's spot. While it seemed to stand
// there it may already have crept through, but not by a fix that's well short of the gate.
fn Fitter.last_fix_before_gate(self, from: Guess) -> Size {
  gate = @gate.spot(@network, :forward)
  for index in reverse from.arrived..=from.seen {
    if @network.distance(gate, @point(index)) > position_error { return index }
  }

  from.arrived
}

// The guesses that are worth keeping, best first.
fn cheapest(take guesses: List<Guess>) -> List<Guess> {
  guesses.sort_by(guess => guess.cost)
  guesses.truncate(max_guesses)
  lowest = guesses.first()?.cost else return []
  guesses.retain(guess => guess.cost - lowest <= max_extra_cost)
  guesses
}

fn Fitter.extend_trail(edit self, trail: Size?, event: Event) -> Size {
  @trails.push((event, trail))
  @trails.size - 1
}

fn Fitter.keep_events(edit self, best: Guess) {
  var latest_first = List<Crossing>(), trail = best.trail
  while trail is some(index) {
    match @trails[index].0 {
      :crossed(crossing) => latest_first.push(crossing)
      :ignored(fix) => for i in fix..=fix + 1 { @fit.is_fitted[i] = false }
    }

    trail = @trails[index].1
  }

  @fit.crossings.append(latest_first.reversed())
  @trails.clear()
}
