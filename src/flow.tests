import ./extractor { Extractor }

// For each statement, its message and then those that can follow it. Those that can come next are
// in capitals. Debug messages are silent.
fn orders(body: Str) -> Text {
  source = "def f():\n " + body.replace("\n", "\n ")
  function = Extractor.extract(source).functions[0]
  is_silent = function.statements.map(statement => statement.level == :debug)
  var rows = List<Text>()
  for first, statement in function.statements {
    var row = "{statement.template.lead}:"
    for at, order in orders_after(function.steps, first, is_silent) {
      name = function.statements[at].template.lead
      match order {
        :next => row.add(name.upper_ascii())
        :later => row.add(name)
        :never_after => {}
      }
    }

    rows.push(row)
  }

  rows.join(" ")
}

test "statements follow one another, and a silent one doesn't come between" {
  expect orders("info('a'); info('b'); info('c')") == "a:Bc b:C c:"
  expect orders("info('a'); debug('b'); info('c')") == "a:BC b:C c:"
  expect orders(`info('a\nb'); info('c')`) == "a:Bc b:C c:"
}

test "a line that's twice in a message can be followed as either" {
  expect orders(`info('a\nb\na'); info('c')`) == "a:aBC b:Ac c:"
}

test "the branches of a choice exclude each other" {
  expect orders("info('a')\nif x: info('b')\nelse: info('c')\ninfo('d')") == "a:BCd b:D c:D d:"
  expect orders("info('a')\nx and info('b')\ninfo('c')") == "a:BC b:C c:"
  expect orders("info('a')\nmatch x:\n case 1: info('b')\n case _: info('c')\ninfo('d')")
    == "a:BCd b:D c:D d:"
}

test "nothing follows a return or a raise" {
  expect orders("if x: info('a'); return\nif y: info('b'); raise E\ninfo('c')") == "a: b: c:"
}

test "a loop repeats, until a break" {
  source = `
    for x in xs:
        info('a')
        if p: info('b'); continue
        if q: info('c'); break
        info('d')
    info('e')
    `
  expect orders(source) == "a:aBCDe b:AbcdE c:E d:AbcdE e:"
  expect orders("while True:\n info('a')\n if x: info('b'); break\ninfo('c')") == "a:ABc b:C c:"
}

test "a handler can follow any part of its try, and a finally anything" {
  source = `
    try: info('a'); info('b')
    except E: info('c'); raise
    else: info('d')
    finally: info('e')
    `
  expect orders(source) == "a:BCdE b:CDE c:E d:E e:"
}

test "a handler that raises doesn't reach what's after the finally" {
  expect orders("try: f()\nexcept E: info('a'); raise\nfinally: g()\ninfo('b')") == "a: b:"
}

test "a jump goes on its way after the finally" {
  expect orders("while True:\n try: break\n finally: info('a')\ninfo('b')") == "a:AB b:"
  expect orders("while True:\n try: continue\n finally: info('a')\n return") == "a:A"
  expect orders("while True:\n try: info('a'); break\n finally: g()\ninfo('b')") == "a:B b:"
}

test "a jump in a finally overrides a return" {
  expect orders("while True:\n try: info('a'); return\n finally: break\ninfo('b')") == "a:B b:"
}

test "only a with that suppresses errors can be left early" {
  body = "info('a'); info('b'); raise E\ninfo('c')"
  expect orders("with suppress(E): {body}") == "a:BC b:C c:"
  expect orders("with lock: {body}") == "a:B b: c:"
}

test "one handler can follow another only if they handle a group" {
  expect orders("try: f()\nexcept A: info('a')\nexcept B: info('b')") == "a: b:"
  expect orders("try: f()\nexcept* A: info('a')\nexcept* B: info('b')") == "a:B b:"
}
