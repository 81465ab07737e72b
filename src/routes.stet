// Routes into the source's schema, such as the one that's spelled `lines[].sku`.

pub type Step = field(Text) | item

// The steps from the whole source to a part of it. Unlike a path, they don't depend on what the
// items around that part are called.
pub type Route = List<Step>

// A number for a route, which is cheaper to keep and compare.
pub type RouteId = Int

pub const whole_source: RouteId = 0

// Numbers the routes that have been entered, from the whole source inward.
pub type RouteIds {
  // Each route's id, by its holder's id and the step in.
  ids: Map<(RouteId, Step), RouteId>,
  // The route that each id stands for.
  pub readonly routes: ProofOnly<List<Route>>,
}
  claim @routes.size == @ids.size + 1 and @routes[whole_source] == []
  claim every key, id in @ids {
    0 <= key.0 < id < @routes.size and @routes[id] == @routes[key.0] + [key.1]
  }
  claim every id in 1..@routes.size {
    any _, given in @ids { given == id }
  }

  // No route has two ids.
  claim every j in 0..@routes.size {
    every i in 0..j { @routes[i] != @routes[j] }
  }

pub fn RouteIds.new() -> RouteIds {
  claim result.routes == [[]]

  RouteIds { ids: Map(), routes: proof_only([[]]) }
}

// Returns the id of the route that goes one step further, or none if it hasn't been entered.
pub fn RouteIds.find(self, holder: RouteId, step: Step) -> RouteId? {
  proved require @has(holder)
  claim if result is some(id) {
    @has(id) and @routes[id] == @routes[holder] + [step]
  } else {
    not @routes.has(@routes[holder] + [step])
  }

  @ids.get((holder, step))
}

// The same, but it numbers the route if it's new.
pub inline fn RouteIds.enter(edit self, holder: RouteId, step: Step) -> RouteId {
  proved require @has(holder)
  spec route = (old @routes)[holder] + [step]

  claim @has(result) and @routes[result] == route
  claim @routes == old @routes or @routes == old @routes + [route]

  if @find(holder, step) is some(id) { return id }

  id = @ids.size + 1
  @ids[(holder, step)] = id
  @routes = proof_only(@routes + [route])
  id
}

pub spec fn RouteIds.has(self, id: RouteId) -> Bool { 0 <= id < @routes.size }
