// Weighs a candidate by whether the lines around it could have come from the same call of its
// function.
import ./catalog { Catalog, Place }
import ./flow { Order }
import ./level { Level }

// A line that matched something, and the places of its close candidates, in order.
pub data Neighbor { line_number: Int, places: List<Place> }

// How many lines are looked at on each side. Other functions and threads write lines in between.
const reach = 20

// `unbroken` weighs the neighbors that fit with no message missing, and `in_order` all that fit.
// `lines` has the number of the nearest on each side.
pub data Support { unbroken: Int = 0, in_order: Int = 0, lines: List<Int> = [] }

// A line's weight is more than that of all the lines beyond it on both sides. So the nearest lines
// that tell two candidates apart decide between them.
fn weight(distance: Int) -> Int { 3.pow(reach - distance) }

table Side | step: Int {
  earlier  | -1
  later    | 1
}

pub type Neighborhood {
  catalog: read Catalog,
  lines: List<Neighbor>,
  quietest: Level,
  orders: Map<Place, List<Order>>,  // Those that have been worked out so far.
}

// Statements below the `quietest` level are taken to be switched off.
pub fn Neighborhood.new(
  catalog: Catalog,
  take lines: List<Neighbor>,
  quietest: Level,
) -> Neighborhood {
  Neighborhood { catalog, lines, quietest, orders: Map() }
}

// Returns the support for one line's having come from this place.
pub fn Neighborhood.support(edit self, line_number: Int, place: Place) -> Support {
  center = @lines.partition_point(line => line.line_number < line_number)
  var support = Support {}
  for side in Side.all { @follow(center, place, side, edit support) }
  support
}

// Follows one call of the function away from the center, until a line of that function is out of
// order. That line belongs to another call, and so may all that are beyond it.
fn Neighborhood.follow(edit self, center: Int, place: Place, side: Side, edit support: Support) {
  var reached: List<Place> = [place], unbroken: List<Place> = [place], is_nearest = true
  for distance in 1..=reach {
    line = @lines.get(center + side.step * distance) else return
    line_number = line.line_number
    places = copy in_function(line.places, place.function)
    if places.is_empty() { continue }

    reached = places.filter(far => reached.any(near => @order(near, far, side) != :never_after))
    unbroken = places.filter(far => unbroken.any(near => @order(near, far, side) == :next))
    if reached.is_empty() { return }

    support.in_order += weight(distance)
    if not unbroken.is_empty() { support.unbroken += weight(distance) }
    if is_nearest { support.lines.push(line_number) }
    is_nearest = false
  }
}

fn in_function(places: [Place], function: Size) -> [Place] {
  rest = places[places.partition_point(place => place.function < function)..]
  rest[..rest.partition_point(place => place.function == function)]
}

fn Neighborhood.order(edit self, near: Place, far: Place, side: Side) -> Order {
  (first, second) = if side == :earlier { (far, near) } else { (near, far) }
  @orders.get_or_insert_by(first, () => @catalog.orders_after(first, @quietest))[second.statement]
}
