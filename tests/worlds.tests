// Small random histories of one field, and a slow model of what evidence about them allows. The
// model tries every value and every order at each tick, and calls none of the package's code.

import fragments { Evidence, Fact, Field, Fragment, Past, Value }
import random { Rng }
import ../core/by_hand
import ./helpers { stock }

// A busy history has large ties. A long one has room for several gaps, and its many amounts carry a
// value over several holes. A counter that's changed has `amount_odds` to 5 of getting an amount.
pub table Shape | ticks: Int | largest_tie: Int | amount_odds: Int {
  busy          | 6          | 4                | 2
  long          | 20         | 3                | 12
}

// A tick is a microsecond, so that being off by one shows.
pub fn moment(tick: Int) -> Moment { Moment.epoch() + 1us * tick }

// If the record has rows, `row_orders` has the orders of their ids that remain at each tick.
pub data World {
  fragments: List<Fragment>,
  is_complete: List<Bool>,
  row_orders: List<List<List<Text>>> = [],
}

// Every change of a history that really could have happened, and a few backups.
pub fn true_world(shape: Shape, edit rng: Rng) -> World {
  var facts = List<(Int, Fact)>(), value = any_value(edit rng)
  for tick in 0..shape.ticks {
    for _ in 0..min([0, 0, 1, 1, 2, 2, 3, 4][rng.below(8)], shape.largest_tie) {
      entry = entry_from(value, shape, edit rng)
      value = by_hand.apply(entry, value) else panic("the entry was made to connect")
      facts.push((tick, entry))
    }

    if rng.below(4) == 0 { facts.push((tick, :held(value))) }
  }

  rng.shuffle(edit facts)
  World {
    fragments: List.filled_by(facts.size, index => Fragment {
      id: "{index}",
      at: moment(facts[index].0),
      fact: facts[index].1,
    }),
    is_complete: List.filled_by(shape.ticks, _ => rng.below(4) > 0),
  }
}

// The same with some fragments lost, perhaps from ticks that are declared complete, and now and
// then a backup that's wrong.
pub fn damaged_world(shape: Shape, edit rng: Rng) -> World {
  var world = true_world(shape, edit rng)
  losses = rng.below(4)
  world.fragments.retain(_ => rng.below(8) >= losses)
  if rng.below(5) == 0 {
    fact = Fact.held(any_value(edit rng))
    world.fragments.push(Fragment { id: "stray", at: moment(rng.below(shape.ticks)), fact })
  }

  world
}

pub const rounds = 5000

pub fn damaged_worlds(seed: u64) -> List<World> {
  var rng = random.new(seed)
  List.filled_by(rounds, _ => damaged_world(:busy, edit rng))
    + List.filled_by(rounds / 10, _ => damaged_world(:long, edit rng))
}

// The same, where half of the backups have a second one that may disagree.
pub fn disputed_worlds(seed: u64) -> List<World> {
  var rng = random.new(seed), found = damaged_worlds(seed)
  for edit world in found {
    for backup in world.fragments.filter(each => each.fact is :held(_) and rng.below(2) == 0) {
      fact = Fact.held(any_value(edit rng))
      world.fragments.push(Fragment { id: "beside {backup.id}", at: backup.at, fact })
    }
  }

  found
}

pub fn any_value(edit rng: Rng) -> Value { by_hand.stated[rng.below(by_hand.stated.size)] }

fn entry_from(value: Value, shape: Shape, edit rng: Rng) -> Fact {
  match rng.below(5 + shape.amount_odds) {
    0 => :set(any_value(edit rng))
    roll if roll <= shape.amount_odds and value is :number(_) => :added(rng.below(3) - 1)
    else => :changed(value, any_value(edit rng))
  }
}

pub fn World.ticks(self) -> Int { @is_complete.size }

pub fn World.past(
  self,
  search_limit: Size = fragments.default_search_limit,
  field: Field = stock,
) -> Past {
  var evidence = Evidence()
  for each in @fragments {
    if each.source == :single {
      evidence.add(each.id, each.at, field, each.fact)
    } else {
      evidence.add_row(each.id, each.at, field.record, [(field.name, each.fact)], each.sequence())
    }
  }

  for tick, is_complete in @is_complete {
    if is_complete { evidence.declare_complete(moment(tick), moment(tick)) }
  }

  evidence.reconstruct(search_limit)
}

// Returns the values that some history has before each tick, and after the last. They're all empty
// if no history fits the evidence.
pub fn World.possible(self) -> List<Set<Value>> {
  var reached: List<Set<Value>> = [Set.of(@universe())]
  for tick in 0..@ticks() { reached.push(@after(tick, reached[tick].keys())) }
  for tick in reverse 0..@ticks() {
    reached[tick] = reached[tick].filter(value => {
      if not @is_complete[tick] { return not reached[tick + 1].is_empty() }
      @after(tick, [value]).has_any(reached[tick + 1])
    })
  }

  reached
}

pub fn World.is_consistent(self) -> Bool { not @possible()[0].is_empty() }

// Returns the values that undisputed backups and lone entries give before each tick and after the
// last, by adding up net changes across complete ticks. It never asks whether a tie connects.
pub fn World.added_up(self) -> List<Set<Value>> {
  var forward = List.filled(@ticks() + 1, Set<Value>())
  for tick in 0..@ticks() {
    if @is_complete[tick] {
      entries = @entries_at(tick)
      forward[tick + 1] = moved(forward[tick], entries, 1)
      if entries is [:changed(_, value) | :set(value)] { forward[tick + 1].put(value) }
    }

    if @backed_up(tick) is some(values) { forward[tick + 1] = values }
  }

  var backward = List.filled(@ticks() + 1, Set<Value>())
  for tick in reverse 0..@ticks() {
    if @backed_up(tick) is some(values) { backward[tick + 1] = values }
    if @is_complete[tick] {
      entries = @entries_at(tick)
      backward[tick] = moved(backward[tick + 1], entries, -1)
      if entries is [:changed(value, _)] { backward[tick].put(value) }
    }
  }

  List.filled_by(@ticks() + 1, point => forward[point].union(backward[point]))
}

fn World.facts_at(self, tick: Int) -> List<Fact> {
  @fragments.filter(fragment => fragment.at == moment(tick)).map(fragment => fragment.fact)
}

fn World.entries_at(self, tick: Int) -> List<Fact> {
  @facts_at(tick).filter(fact => fact is not :held(_))
}

// If a tick has backups, returns their value, or no values if they disagree.
fn World.backed_up(self, tick: Int) -> Set<Value>? {
  var stated = Set<Value>()
  for fact in @facts_at(tick) {
    if fact is :held(value) { stated.put(value) }
  }

  match stated.size {
    0 => none
    1 => stated
    else => Set<Value>()
  }
}

// Nothing is carried over an entry that doesn't tell how far a number moved.
fn moved(values: Set<Value>, entries: [Fact], direction: Int) -> Set<Value> {
  if entries.is_empty() { return values }
  var net: i128 = 0, found = Set<Value>()
  for entry in entries {
    match entry {
      :added(amount) => net += amount
      :changed(:number(before), :number(after)) => net += after - before
      else => return found
    }
  }

  for value in values {
    if value is :number(number) { found.put(:number(number + net * direction)) }
  }

  found
}

// Each way to settle the disputes, by believing one backup of each moment.
pub fn World.resolutions(self) -> List<World> {
  var found: List<World> = [self]
  for tick in 0..@ticks() {
    backups = @fragments.filter(each => each.at == moment(tick) and each.fact is :held(_))
    stated = Set.of(backups.map(backup => backup.fact))
    if stated.size < 2 { continue }
    found = found.flat_map(world => stated.map(believed => World {
      ..world,
      fragments: world.fragments.filter(each => each.fact == believed or not backups.has(each)),
    }))
  }

  found
}

// This is wide enough that the amounts can't carry any stated number out of it.
pub fn World.universe(self) -> List<Value> {
  furthest = @fragments.map(fragment => furthest_stated(fragment.fact)).max() else 0
  by_hand.universe(max(10, furthest + 2) + @fragments.count(each => each.fact is :added(_)))
}

fn furthest_stated(fact: Fact) -> Int {
  if fact is :held(:number(number)) | :changed(:number(number), _) { Int(number).abs() } else { 0 }
}

fn World.after(self, tick: Int, before: [Value]) -> Set<Value> {
  facts = @facts_at(tick)
  ends = if @is_complete[tick] {
    @replays(tick, before).map(replay => replay.end)
  } else {
    @universe()
  }

  Set.of(ends.filter(end => facts.all(fact => fact is not :held(_) or fact == :held(end))))
}

fn World.tie_at(self, tick: Int) -> List<Fragment> {
  @fragments.filter(each => each.at == moment(tick) and each.fact is not :held(_))
}

// Returns each remaining order in which a tick's entries connect from one of these values.
fn World.replays(self, tick: Int, before: [Value]) -> List<by_hand.Replay> {
  entries = @entries_at(tick)
  found = before.flat_map(value => by_hand.replays(entries, value))
  orders = @row_orders.get(tick) else return found
  tie = @tie_at(tick)
  rows = tie.filter(each => each.source != :single).map(each => each.id)
  remaining = Set.of(orders.map(order => order.filter(id => rows.has(id))))
  found.filter(
    replay => remaining.has(replay.order.map(index => tie[index].id).filter(id => rows.has(id)))
  )
}

// Returns the ids of each order of a tick's entries that fits, given what `possible` returned.
pub fn World.orders(self, tick: Int, possible: [Set<Value>]) -> List<List<Text>> {
  fitting = if @is_complete[tick] {
    @replays(tick, possible[tick].keys()).filter(replay => possible[tick + 1].has(replay.end))
  } else {
    @replays(tick, @universe())
  }

  tie = @tie_at(tick)
  Set.of(fitting.map(replay => replay.order.map(index => tie[index].id))).keys()
}

// Returns the values that each entry of a complete tick can leave, by its id, given what `possible`
// returned.
pub fn World.left_by(self, tick: Int, possible: [Set<Value>]) -> Map<Text, Set<Value>> {
  tie = @tie_at(tick)
  var found = Map<Text, Set<Value>>()
  for start in possible[tick] {
    for replay in @replays(tick, [start]).filter(each => possible[tick + 1].has(each.end)) {
      var value = copy start
      for index in replay.order {
        value = by_hand.apply(tie[index].fact, value) else panic("a replay connects")
        found.get_or_insert(tie[index].id, Set()).add(value)
      }
    }
  }

  found
}
