// Places in the source's schema, such as `lines[].sku`.
import ./shapes { add_field }

pub type Step = field(Text) | item

// The steps from the whole source to a place. Unlike a path, they don't depend on what the items
// around the place are called.
pub type Route = List<Step>

// A number for a route, which is cheaper to keep and compare.
pub type Place = Int

pub const whole_source: Place = 0

// Numbers the places that have been entered, from the whole source inward.
pub type Places {
  // Each place, by the place that holds it and the step in.
  numbers: Map<(Place, Step), Place>,
  // The route that each number stands for.
  pub readonly routes: ProofOnly<List<Route>>,
}
  claim @routes.size == @numbers.size + 1 and @routes[whole_source] == []
  claim every key, place in @numbers {
    0 <= key.0 < place < @routes.size and @routes[place] == @routes[key.0] + [key.1]
  }
  claim every place in 1..@routes.size {
    any _, number in @numbers { number == place }
  }

  // No route has two numbers.
  claim every j in 0..@routes.size {
    every i in 0..j { @routes[i] != @routes[j] }
  }

pub fn Places.new() -> Places {
  claim result.routes == [[]]

  Places { numbers: Map(), routes: proof_only([[]]) }
}

// Returns the place that's one step inside another, or none if it hasn't been entered.
pub fn Places.find(self, holder: Place, step: Step) -> Place? {
  proved require @has(holder)
  claim if result is some(place) {
    @has(place) and @routes[place] == @routes[holder] + [step]
  } else {
    not @routes.has(@routes[holder] + [step])
  }

  @numbers.get((holder, step))
}

// The same, but it numbers the place if it's new.
pub inline fn Places.enter(edit self, holder: Place, step: Step) -> Place {
  proved require @has(holder)
  spec route = (old @routes)[holder] + [step]

  claim @has(result) and @routes[result] == route
  claim @routes == old @routes or @routes == old @routes + [route]

  if @find(holder, step) is some(place) { return place }

  place = @numbers.size + 1
  @numbers[(holder, step)] = place
  @routes = proof_only(@routes + [route])
  place
}

pub spec fn Places.has(self, place: Place) -> Bool { 0 <= place < @routes.size }

// Spells a route, as in `lines[].sku`.
pub fn route_text(route: [Step]) -> Text {
  var text = ""
  for step in route {
    if step is :field(name) { add_field(edit text, name) } else { text.add("[]") }
  }

  text
}
