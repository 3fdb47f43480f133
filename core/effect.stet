// How the value before a step of a history relates to the value after it.

import ./facts { Fact, Value }
import ./possible { Possible }
import ./replay { Replay }

// Any of the values before can lead to any of the values after.
pub data Route { before: Possible, after: Possible }

pub fn Route.open() -> Route {
  Route { before: Possible.anything(), after: Possible.anything() }
}

pub fn Route.staying_at(value: Value) -> Route {
  Route { before: Possible.one_of([value]), after: Possible.one_of([value]) }
}

// What facts that share a timestamp still say if changes are missing between them: one of them came
// first, and one came last.
pub fn Route.around(facts: [Fact]) -> Route {
  claim every fact in facts { result.takes_in(fact) }
  claim every order: Replay {
    if facts.size > 0 and order.is_of(facts) {
      result.before.has(order.first()) and result.after.has(order.last())
    }
  }

  claim every value: Value {
    if result.after.listed.has(value) {
      any fact in facts { fact.new_value() == value }
    }
  }

  claim if facts is [only] { result.is_tight(only) }

  var route = Route { before: Possible {}, after: Possible {} }
  for index, fact in facts {
    invariant every done in facts[..index] { route.takes_in(done) }

    route.before.add_all(allowed(fact, fact.old_value()))
    route.after.add_all(allowed(fact, fact.new_value()))
  }

  prove every order: Replay {
    if facts.size > 0 and order.is_of(facts) {
      route.before.has(order.first()) and route.after.has(order.last())
    }
  } by {
    permutation_size(order.entries, facts)
    prove facts.has(order.entries[0]) and facts.has(order.entries[facts.size - 1])
    prove route.takes_in(order.entries[0]) and route.takes_in(order.entries[facts.size - 1])
  }

  route
}

// Whether it has every value that could come just before a fact, and just after.
pub spec fn Route.takes_in(self, fact: Fact) -> Bool {
  every before: Value {
    every after: Value {
      if replay.follows(fact, before, after) or (fact == :held(before) and after == before) {
        @before.has(before) and @after.has(after)
      }
    }
  }
}

// Whether it has no value but the one that a fact states, on each side where it states one.
pub spec fn Route.is_tight(self, fact: Fact) -> Bool {
  every value: Value {
    (fact.old_value() is none or not @before.has(value) or fact.old_value() == value)
      and (fact.new_value() is none or not @after.has(value) or fact.new_value() == value)
  }
}

fn allowed(fact: Fact, stated: Value?) -> Possible {
  if stated is some(value) { return Possible.one_of([value]) }
  Possible { unlisted: if fact is :added(_) { :any_number } else { :anything } }
}

// `shift` adds to a number, and can't be applied to anything else.
pub type Effect = unchanged | shift(i128) | routes(List<Route>)

pub spec fn Effect.allows(self, before: Value, after: Value) -> Bool {
  match self {
    :unchanged => after == before
    :shift(amount) => is_shifted(before, amount, after)
    :routes(routes) => is_routed(before, routes, after)
  }
}

// Whether it allows what these entries do, in each order in which they connect.
pub spec fn Effect.allows_all(self, entries: [Fact]) -> Bool {
  every order: Replay {
    if order.is_of(entries) { @allows(order.first(), order.last()) }
  }
}

pub spec fn is_routed(before: Value, routes: [Route], after: Value) -> Bool {
  any route in routes { route.before.has(before) and route.after.has(after) }
}

pub spec fn is_shifted(before: Value, amount: i128, after: Value) -> Bool {
  before is :number(first) and after is :number(last) and last == first + amount
}

// Returns the values that these can lead to.
pub fn Effect.forward(self, before: Possible) -> Possible {
  claim every first: Value {
    every last: Value {
      if before.has(first) and @allows(first, last) { result.has(last) }
    }
  }

  // Nothing else gets in, unless any number at all is shifted.
  claim if before.is_finite() or self is :routes(_) {
    every last: Value {
      if result.has(last) {
        any first: Value { before.has(first) and @allows(first, last) }
      }
    }
  }

  match self {
    :unchanged => before
    :shift(amount) => shifted(before, amount)
    :routes(routes) => {
      var after = Possible {}
      for index, route in routes {
        invariant every first: Value {
          every last: Value {
            if before.has(first) and is_routed(first, routes[..index], last) { after.has(last) }
          }
        }

        if route.before.overlaps(before) { after.add_all(route.after) }
      }

      after
    }
  }
}

// Returns the values that can lead to these.
pub fn Effect.backward(self, after: Possible) -> Possible {
  claim every first: Value {
    every last: Value {
      if after.has(last) and @allows(first, last) { result.has(first) }
    }
  }

  match self {
    :unchanged => after
    :shift(amount) => shifted(after, -amount)
    :routes(routes) => {
      var before = Possible {}
      for index, route in routes {
        invariant every first: Value {
          every last: Value {
            if after.has(last) and is_routed(first, routes[..index], last) { before.has(first) }
          }
        }

        if route.after.overlaps(after) { before.add_all(route.before) }
      }

      before
    }
  }
}

// What this does, followed by the other.
pub fn Effect.then(self, next: Effect) -> Effect {
  // Nothing that they can do in turn is left out.
  claim every first: Value {
    every middle: Value {
      every last: Value {
        if @allows(first, middle) and next.allows(middle, last) { result.allows(first, last) }
      }
    }
  }

  match (self, next) {
    (:unchanged, _) => next
    (_, :unchanged) => self
    (:shift(first), :shift(second)) => :shift(first + second)
    (:shift(_), :routes(later)) => @leading_to(later)
    (:routes(_), :routes(later)) if later.size == 1 => @leading_to(later)
    (:routes(earlier), _) => next.following(earlier)
  }
}

fn Effect.leading_to(self, later: [Route]) -> Effect {
  passable(later.map(route => Route { before: @backward(route.before), after: route.after }))
}

fn Effect.following(self, earlier: [Route]) -> Effect {
  passable(earlier.map(route => Route { before: route.before, after: @forward(route.after) }))
}

fn passable(take routes: List<Route>) -> Effect {
  routes.retain(route => not route.before.is_empty() and not route.after.is_empty())
  :routes(routes)
}

fn shifted(values: Possible, amount: i128) -> Possible {
  claim every first: Value {
    every last: Value {
      if values.has(first) and is_shifted(first, amount, last) { result.has(last) }
    }
  }

  claim if values.is_finite() {
    every last: Value {
      if result.has(last) {
        any first: Value { values.has(first) and is_shifted(first, amount, last) }
      }
    }
  }

  if not values.is_finite() { return Possible { unlisted: :any_number } }
  Possible { listed: values.listed.plus(amount) }
}
