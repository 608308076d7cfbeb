// Weighs a candidate by whether the lines around it could have come from the same call of its
// function.
import ./catalog { Catalog, Place }
import ./entry { Entry }
import ./flow { HeldLaterLines, Order }
import ./index { is_searchable }
import ./level { Level }

// A line that matched something, and the places of its close candidates, in order.
data Neighbor {
  group: Int,
  line_number: Int,
  places: List<Place>,
  holds_later_lines: Bool,
  later_lines_above: Int?,  // The number of the group's last line that does, matched or not.
}

fn neighbors_of(entries: [Entry], take places: List<List<Place>>) -> List<Neighbor> {
  var found = List<Neighbor>(), later_lines_by_group = Map<Int, Int>()
  for at, own in take places {
    (group, line_number) = (entries[at].group, at + 1)
    holds_later_lines = entries[at].holds_later_lines()
    if not own.is_empty() {
      later_lines_above = later_lines_by_group.get(group)
      found.push(Neighbor { group, line_number, places: own, holds_later_lines, later_lines_above })
    }

    if holds_later_lines { later_lines_by_group[group] = line_number }
  }

  found
}

// A line between the two may hold any call's later lines, since its first line may match nothing.
fn held_later_lines(first: Neighbor, second: Neighbor) -> HeldLaterLines {
  between = second.later_lines_above is some(number) and number > first.line_number
  HeldLaterLines { own: first.holds_later_lines, between }
}

// Sorting by this puts each group's lines side by side, however far apart they are in the log.
fn Neighbor.key(self) -> (Int, Int) { (@group, @line_number) }

// How many of its group's lines are looked at on each side of a line. Other functions and threads
// write lines in between.
const reach = 20

// `unbroken` weighs the neighbors that fit with no message missing, and if there are none,
// `in_order` weighs those that fit anyway. `lines` has the number of the nearest on each side.
pub data Support { unbroken: Int = 0, in_order: Int = 0, lines: List<Int> = [] }

// A line's weight is more than that of all the lines beyond it on both sides. So the nearest lines
// that tell two candidates apart decide between them.
fn weight(distance: Int) -> Int { 3.pow(reach - distance) }

table Side | step: Int {
  earlier  | -1
  later    | 1
}

// Going one way from a line, how many of the lines that its function may have written fit one
// after another. The first that doesn't fit belongs to another call, and so may all beyond it.
data Streak { unbroken: Int = 0, in_order: Int = 0 }

// Says how each statement of the same function can follow the one at this place, in a log that
// shows nothing below the `quietest` level.
fn orders_after(
  catalog: Catalog,
  place: Place,
  quietest: Level,
  held: HeldLaterLines,
) -> List<Order> {
  function = catalog.functions[place.function]
  is_silent = function.statements.map(statement => {
    is_off = statement.level is some(level) and Int(level) < Int(quietest)
    is_off or not is_searchable(statement.template)
  })

  flow.orders_after(function.steps, place.statement, is_silent, held)
}

// Remembers how the statements of a function can follow each place.
type Orders {
  catalog: read Catalog,
  quietest: Level,
  known: Map<(Place, HeldLaterLines), List<Order>> = Map(),
}

fn Orders.of(edit self, first: Place, second: Place, held: HeldLaterLines) -> Order {
  orders =
    @known.get_or_insert_by((first, held), () => orders_after(@catalog, first, @quietest, held))
  orders[second.statement]
}

// `earlier` and `later` have a Streak for each place of each line.
pub type Neighborhood {
  lines: List<Neighbor>,
  earlier: List<List<Streak>>,
  later: List<List<Streak>>,
}

// `places` has those of each entry's close candidates. Statements below the `quietest` level are
// taken to be switched off.
pub fn Neighborhood.new(
  catalog: Catalog,
  entries: [Entry],
  take places: List<List<Place>>,
  quietest: Level,
) -> Neighborhood {
  var lines = neighbors_of(entries, places)
  lines.sort_by(line => line.key())
  var orders = Orders { catalog, quietest }
  earlier = streaks(lines, edit orders, :earlier)
  later = streaks(lines, edit orders, :later)
  Neighborhood { earlier, later, lines }
}

// Returns where a function's places start and end among a line's.
fn span_of(function: Size, line: Neighbor) -> (Int, Int) {
  start = line.places.partition_point(place => place.function < function)
  (start, line.places.partition_point(place => place.function <= function))
}

// Returns the distance of the group's next line beyond `passed` that the function may have written.
fn next_distance(lines: [Neighbor], center: Int, side: Side, function: Size, passed: Int) -> Int? {
  // No line of another group is ever taken for a neighbor.
  claim if result is some(distance) {
    lines[center + side.step * distance].group == lines[center].group
  }

  for distance in passed + 1..=reach {
    line = try lines.get(center + side.step * distance)
    if line.group != lines[center].group { return none }

    (start, end) = span_of(function, line)
    if start < end { return distance }
  }

  none
}

// Each streak is one longer than one of the next line on that side, so this starts at that end.
fn streaks(lines: [Neighbor], edit orders: Orders, side: Side) -> List<List<Streak>> {
  var found = List.filled(lines.size, List<Streak>())
  for done in 0..lines.size {
    center = if side == :earlier { done } else { lines.size - 1 - done }
    found[center] = lines[center].places.map(near => {
      var streak = Streak {}
      distance = next_distance(lines, center, side, near.function, 0) else return streak
      beyond = center + side.step * distance
      held = held_later_lines(lines[min(center, beyond)], lines[max(center, beyond)])
      (start, end) = span_of(near.function, lines[beyond])
      for at in start..end {
        far = lines[beyond].places[at]
        (first, second) = if side == :earlier { (far, near) } else { (near, far) }
        order = orders.of(first, second, held)
        rest = found[beyond][at]
        if order != :never_after { streak.in_order = max(streak.in_order, rest.in_order + 1) }
        if order == :next { streak.unbroken = max(streak.unbroken, rest.unbroken + 1) }
      }

      streak
    })
  }

  found
}

// Returns the support for a line's having come from one of its close candidates.
pub fn Neighborhood.support(self, group: Int, line_number: Int, place: Place) -> Support {
  center = @lines.partition_point(line => line.key() < (group, line_number))
  at = @lines[center].places.find(place) else panic("it's one of the line's places")
  var support = Support {}
  for side in Side.all {
    streak = if side == :earlier { @earlier[center][at] } else { @later[center][at] }
    var distance = 0
    for count in 0..streak.in_order {
      distance = next_distance(@lines, center, side, place.function, distance) else break
      support.in_order += weight(distance)
      if count < streak.unbroken { support.unbroken += weight(distance) }
      if count == 0 {
        support.lines.push(@lines[center + side.step * distance].line_number)
      }
    }
  }

  // Next to lines that fit exactly, those that need a message to be missing are too weak to count.
  if support.unbroken > 0 { support.in_order = 0 }
  support
}
