// The order in which a function can write its messages.

// A point in a function. It writes the statement at that position in the function's list, if any,
// and then control goes on to one of the `next` steps. A message has a step for each of its lines,
// and each of those has just one next step: the message's next line, or what follows the call.
pub data Step { next: List<Size>, statement: Size?, is_later_line: Bool }

// Whose later lines may be held in one JSON line, and so don't have lines of the log: the first
// statement's own, and those of the messages between it and the one that follows.
pub data HeldLaterLines { own: Bool = false, between: Bool = false }

// `next` can come with no other message between, and `later` only after some.
pub type Order = never_after | later | next

// Says how each of a function's statements can follow one of them in the same call. A silent
// statement is one that wouldn't be seen in the log, so it doesn't come between any others.
pub fn orders_after(
  steps: [Step],
  first: Size,
  is_silent: [Bool],
  held: HeldLaterLines = HeldLaterLines {},
) -> List<Order> {
  var starts = List<Size>()
  for step in steps {
    if step.statement == first { starts.extend(step.next) }
  }

  if starts.is_empty() { panic("a statement has a step, which leads on") }
  if held.own { starts = starts.map(start => past_later_lines(steps, start)) }

  var orders = List.filled(is_silent.size, Order.never_after)
  visit(steps, starts, (statement, _) => {
    orders[statement] = :later
    true
  })

  visit(steps, starts, (statement, step) => {
    orders[statement] = :next
    is_silent[statement] or (held.between and step.is_later_line)
  })

  orders
}

// Returns the first step from `start` on that isn't a later line of a message.
fn past_later_lines(steps: [Step], start: Size) -> Size {
  var at = start
  while steps[at].is_later_line {
    [only] = steps[at].next else panic("a message's line has one next step")
    at = only
  }

  at
}

// Calls `goes_past` with each step that writes a statement, and can be reached from the `starts`.
fn visit(steps: [Step], starts: [Size], goes_past: fn(Size, Step) -> Bool) {
  var pending = copy starts, is_seen = List.filled(steps.size, false)
  while pending.pop() is some(at) {
    if is_seen[at] { continue }
    is_seen[at] = true
    if steps[at].statement is some(statement) and not goes_past(statement, steps[at]) { continue }
    pending.extend(steps[at].next)
  }
}
