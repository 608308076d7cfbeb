// The order in which a function can write its messages.

// A point in a function. It writes the statement at that position in the function's list, if any,
// and then control goes on to one of the `next` steps. A message has a step for each of its lines.
pub data Step { next: List<Size>, statement: Size?, is_later_line: Bool }

// Says which messages may have had their later lines folded into one line of the log, as in JSON:
// the first statement's own, and those between it and the one that follows.
pub data Folded { own: Bool = false, between: Bool = false }

// `next` can come with no other message between, and `later` only after some.
pub type Order = never_after | later | next

// Says how each of a function's statements can follow one of them in the same call. A silent
// statement is one that wouldn't be seen in the log, so it doesn't come between any others.
pub fn orders_after(
  steps: [Step],
  first: Size,
  is_silent: [Bool],
  folded: Folded = Folded {},
) -> List<Order> {
  var starts = List<Size>()
  for step in steps {
    if step.statement == first { starts.extend(step.next) }
  }

  if starts.is_empty() { panic("a statement has a step, which leads on") }

  for edit start in starts {
    while folded.own and steps[start].is_later_line { start = steps[start].next[0] }
  }

  var orders = List.filled(is_silent.size, Order.never_after)
  visit(steps, starts, (statement, _) => {
    orders[statement] = :later
    true
  })

  visit(steps, starts, (statement, step) => {
    orders[statement] = :next
    is_silent[statement] or (folded.between and step.is_later_line)
  })

  orders
}

// Calls `goes_past` with each step that writes a statement, and can be reached from the `starts`.
fn visit(steps: [Step], starts: [Size], goes_past: fn(Size, Step) -> Bool) {
  var pending = copy starts, is_seen = List.filled(steps.size, false)
  while pending.pop() is some(at) {
    if is_seen[at] { continue }
    is_seen[at] = true
    if steps[at].statement is some(statement) and not goes_past(statement, steps[at]) { continue }
    pending.extend(steps[at].next)
  }
}
