// These tests call the real Python.
import ./number { Notation }

fn statements(source: [u8]) -> List<Statement> {
  Extractor.extract(source).functions.flat_map(function => function.statements)
}

fn templates(source: Str) -> List<Text> {
  statements(source).map(statement => statement.template.display())
}

test "a logger's arguments fill its % conversions" {
  expect templates(`log.info("Paid %s to %r", sum, a.b)`) == [`Paid {sum} to {a.b}`]
  expect templates(`log.info("%*d%% of %-5s", w, n, x)`) == [`{n}% of {x}`]
  expect templates(`log.info("%(a)s, %(b)d", {"a": x.y})`) == [`{x.y}, {b}`]
  expect templates(`log.info("%s, %s, %s", a, *rest)`) == [`{a}, {rest[0]}, {rest[1]}`]
  expect templates(`log.info("Paid {} to {}", a, b)`) == [`Paid {a} to {b}`]
}

test "a logger's braces can be filled by keywords, or be beside a percent sign" {
  expect templates(`log.info("Disk {} is 90% full", disk)`).has(`Disk {disk} is 90% full`)
  expect templates(`log.info("Paid {n}", n=amount)`).has(`Paid {amount}`)
}

test "either style of field is found, whatever signs of the other are beside it" {
  braces: List<(Text, Text)> = [(`{}`, "x"), (`{0:>5}`, "x"), (`{:.1%}`, "x"), (`{n!r}`, "n=x")]
  for (field, argument) in braces {
    for text in ["", "%", "% full", "%%", " of %s"] {
      expect templates("log.info('At {field}{text}', {argument})").has("At \{x}{text}")
    }
  }

  for name in ["", "0", "n"] {
    expect templates("log.info('At %s \{{name}}', x)").has("At \{x} \{\{{name}}}")
  }

  expect templates(`log.info("At {id: %s}", x)`) == [`At {{id: {x}}}`]
}

test "with no arguments, a % is fixed text" {
  expect templates(`log.info("100%% of %s {}")`) == [`100%% of %s {{}}`]
}

test "only % conversions promise a number" {
  [statement] = statements(`log.info(f"{a:.2f} %d %5d %.2f %x %s", b, c, d, e, f)`)
    else panic("there's one statement")
  expect statement.template.blanks.map(blank => blank.kind) == [
    :anything,
    :number(Notation {}),
    :number(Notation { is_padded: true }),
    :number(Notation { is_float: true }),
    :anything,
    :anything,
  ]
}

test "a message can be formatted before the call" {
  expect templates(`log.info(f"Paid {a!r:>{w}} {{ok}}")`) == [`Paid {a} {{ok}}`]
  expect templates(`log.info("Paid %s to %s" % (a, b))`) == [`Paid {a} to {b}`]
  expect templates(`log.info("Paid %s to %s" % pair)`) == [`Paid {pair[0]} to {pair[1]}`]
  expect templates(`log.info("Paid %s" % a)`) == [`Paid {a}`]
  expect templates(`log.info("{1} {0.id} {k}".format(a, b, k=c))`) == [`{b} {a.id} {c}`]
  expect templates(`log.info("{:{}} to {}".format(a, w, b))`) == [`{a} to {b}`]
  expect templates(`log.info("Paid " "in " + str(a + 1) + "!")`) == [`Paid in {str(a + 1)}!`]
  expect templates(`log.info(_("Paid %s"), a)`) == [`Paid {a}`]
  expect templates(`log.info(describe(a))`) == [`{describe(a)}`]
}

test "a value isn't given the name of an argument that an unknown text took" {
  expect templates(`log.info(PREFIX + " paid %s", account, amount)`)
    == [`{PREFIX} paid {an argument}`]
}

// Each part of a format is a field of its own, or an unknown text with this many fields.
type FieldCount = Int where 0 <= it <= 2
type Part = field | unknown(FieldCount)

test "a field has its own argument's name, or says that it isn't known" (parts: List<Part>) {
  (field, form) =
    each(("%s", "log.info(@, #)"), ("%s", "log.info(@ % (#))"), (`{}`, "log.info(@.format(#))"))
  var format = "'Paid'", owners = List<(Text, Bool)>(), count = 0, is_sure = true
  for part in parts {
    match part {
      :field => {
        format.add(" + ' {field}'")
        owners.push(("a{count}", is_sure))
        count += 1
      }
      :unknown(fields) => {
        format.add(" + TEXT")
        is_sure = false
        count += fields
      }
    }
  }

  arguments = List.filled_by(count, at => "a{at}, ").join("")
  [statement] = statements(form.replace("@", "({format})").replace("#", arguments))
    else panic("there's one statement")
  names = statement.template.blanks.map(blank => blank.name).filter(name => name != "TEXT")
  expect names.size == owners.size
  for at, (owner, is_before_unknown) in owners {
    may_be_unknown = not is_before_unknown and count > owners.size
    expect names[at] == owner or (may_be_unknown and names[at] == "an argument")
  }
}

test "a starred argument may be empty" { expect templates(`print("Done", *notes)`).has("Done") }

test "a CR at the end of a message becomes part of its line ending" {
  expect templates(`log.info("Done\r")`) == ["Done"]
}

test "each line of a message is a template" {
  expect templates(`log.info("Sent %s\r\n  to %s", a, b)`) == [`Sent {a}`, `  to {b}`]
}

test "print and the other ways to log are found, with their levels" {
  source = """
    self.logger.exception("a")
    logging.log(logging.WARNING, "b %s", x)
    log.log(level, "c")
    log("d %s", x)
    debug(msg="e")
    print("f", x, sep=": ")
    send("g")
    """
  expect templates(source) == ["a", `b {x}`, "c", `d {x}`, "e", `f: {x}`]
  expect statements(source).map(statement => statement.level?.name else "")
    == ["error", "warning", "", "", "debug", ""]
}

test "a statement has its line and its function" {
  source = """
    log.info("a")
    class Ledger:
        async def post(self):
            log.info(
                "b")
    """
  expect statements(source).map(statement => "{statement.line} {statement.function}")
    == ["1 <module>", "4 Ledger.post"]
}

test "a file is read in the encoding that it declares" {
  source = concat(["# coding: latin-1\nlog.info('", [0xa3], "5 \\udc80')"])
  expect statements(source)[0].template.lead == `£5 \udc80`
}

test "half of a surrogate pair can be in a field's name" {
  expect templates(`log.info("a %(\ud800)s", row)`) == [`a {\ud800}`]
  expect templates(`log.info("a {\udc80}".format(**row))`) == [`a {\udc80}`]
}

test "a field's name can be worked out as the program runs, and its brace may have no partner" {
  expect templates(`log.info(f"a %({key})s b {c}", row)`) == [`a {value 1} b {c}`]
  expect templates(`log.info(f"a {{{key}}} b {c}".format(**row))`) == [`a {value 1} b {c}`]
  expect templates(`log.info(("a {} b {" + end).format(c, d))`) == [`a {c}{the rest}`]
}

test "a no-break space in an f-string's expression doesn't lose the file" {
  source = `log.info("Paid %s", f"{sum.replace(',', '~')} EUR")`.replace("~", "\u{a0}")
  expect templates(source) == [`Paid {value 1}`]
}

test "any character can be in any expression that's shown" {
  character: Text = each("\t", "\n", "\u{1b}", "\u{a0}", "\u{202f}", "\u{200b}", "é")
  expression: Text = each(`f"""{g('''~''')}"""`, `f"""{a:{g('''~''')}}"""`, `f"""{f'''{a}~'''}"""`)
  place: Text = each(
    "info('m%s', @)",
    "info('m%(k)s', \{'k': @})",
    "info('m\{k}'.format(k=@))",
    "info('m' + g(@))",
    "if @ > a: pass\nelse: info('m')",
    "while @: info('m')",
    "for a[@] in @: info('m')",
    "try: g()\nexcept g(@): info('m')",
    "match @:\n case 1 if @: info('m')",
  )

  source = place.replace("@", expression.replace("~", character))
  expect statements(source).map(statement => statement.template.lead) == ["m"]
}

test "source that isn't Python is refused" {
  expect Extractor.extract("x = 1\nprint 'a'") fails Unparsable { .. }
  expect Extractor.extract([0xff, 0]) fails Unparsable { .. }
}

test "a long chain is read, and one too deep for Python is refused" {
  expect templates("x = 1" + " + 1".repeat(2_000) + "\nlog.info('a')") == ["a"]
  expect templates("if a: pass\n" + "elif a: pass\n".repeat(900) + "else: log.info('a')") == ["a"]
  expect Extractor.extract("x = 1" + " + 1".repeat(100_000)) fails Unparsable { .. }
  expect Extractor.extract("x = " + "-".repeat(100_000) + "1") fails Unparsable { .. }
}

fn conditions(source: Str) -> List<Text> {
  statements(source).map(statement => statement.conditions.join("; "))
}

test "a branch has its own test, and the opposite of those before it" {
  source = `
    if a > 1:
        log.info("m")
    elif not b:
        log.info("m")
    elif c or d:
        pass
    else:
        log.info("m")
    log.info("m")
    `
  expect conditions(source)
    == ["if a > 1", "if not (a > 1); if not b", "if not (a > 1); if b; if not (c or d)", ""]
}

test "loops, handlers and cases are conditions" {
  source = `
    while busy:
        try:
            log.info("m")
        except (A, B) as error:
            log.info("m")
        else:
            log.info("m")
        finally:
            log.info("m")
    for x in xs:
        match x:
            case [y] if y:
                log.info("m")
    else:
        log.info("m")
    `
  expect conditions(source) == [
    "while busy",
    "while busy; except (A, B) as error",
    "while busy; if the `try` at line 2 raised nothing",
    "while busy; finally, whether or not the `try` at line 2 raised",
    "for x in xs; match x: case [y] if y",
    "if `for x in xs` ended without a break",
  ]
}

test "a handler of a group keeps its star" {
  expect conditions("try: f()\nexcept* E: log.info('m')") == ["except* E"]
}

test "an expression can be a condition" {
  expect conditions(`a and (b or log.info("m")); log.info("m")`) == ["if a; if not b", ""]
  expect conditions(`x if a else log.info("m")`) == ["if not a"]
  expect conditions(`[log.info("m") for x in xs if x]`) == ["for x in xs; if x"]
}

test "the conditions around a function's definition aren't those of its calls" {
  expect conditions("if a:\n  def f(): log.info('m')\n  g = lambda: log.info('m')") == ["", ""]
}

test "a message in a variable has the forms that can reach the call" {
  source = `
    def f(x):
        message = f"Paid {x}"
        log.info(message)
        message: str = "Held"
        if x:
            message += " for %s"
        log.info(message, x)
    `
  expect templates(source).sorted() == ["Held", `Held for {x}`, `Paid {x}`]
  expect templates(`log.info("On" if x else "Off")`) == ["On", "Off"]
  expect templates(`level = "INFO"; log.log(level, "On")`) == ["On"]
  expect templates("class Level: NOTICE = 'notice'\nlog(Level.NOTICE, 'On')") == ["On"]
}

test "a variable keeps its message past another logging call" {
  expect templates(`text = "Held"; log.info("Begin"); log.info(text); log.error(text)`)
    == ["Begin", "Held", "Held"]
}

test "a finally can set the message on the way out of a loop" {
  expect templates("s = 'a'\nwhile True:\n try: break\n finally: s = 'b'\nlog.info(s)") == ["b"]
}

test "a module's constant is used unless something hides it" {
  source = `
    TEXT = "Paid %s"
    class C:
        TEXT = "Unseen"
        def used(self): log.info(TEXT, x)
    def parameter(TEXT): log.info(TEXT)
    def looped():
        for TEXT in texts: log.info(TEXT)
    def caught():
        try: f()
        except E as TEXT: log.info(TEXT)
    `
  expect templates(source) == [`{TEXT}`, `{TEXT}`, `{TEXT}`, `Paid {x}`]
}

test "a message can be a class's constant, or follow an or" {
  source: Text = each(
    "class C:\n TEXT = 'Held'\n def f(self): log.info(self.TEXT)",
    "log.info(reason or 'Held')",
  )

  expect templates(source).has("Held")
}

// The fixed texts that a source's calls can write.
fn constants(source: Str) -> Text {
  statements(source).map(statement => copy statement.template.lead).join("")
}

const jobs = `
  class Job: DONE = 'j'
  class Card(Job): DONE = 'c'
  class Wire(Job): DONE = 'w'
  `

test "self takes its own class's constants only where it's the method's" {
  (code, texts) = each(
    ("class A(Card):\n def f(self):\n  def g(): info(self.DONE)", "c"),
    ("class A(Card):\n def __new__(cls): self = super().__new__(cls); info(self.DONE)", "c"),
    ("class A(Card):\n def f(self):\n  class B(Wire):\n   def g(self): info(self.DONE)", "w"),
    ("class A(Card):\n def f(self):\n  class B(Wire):\n   def g(b): info(self.DONE)", "c"),
    ("class A(Card):\n def f(self):\n  for cls in kinds: info(cls.DONE)", "jcw"),
    ("class A(Card):\n def f(self):\n  def g(self): info(self.DONE)", "jcw"),
    ("def f(self): info(self.DONE)", "jcw"),
  )

  expect constants("{jobs}\n{code}") == texts
}

test "a constant is inherited from whichever of the file's classes may give it" {
  (code, texts) = each(
    ("class A(other.Card, Wire):\n RUN", "w"),
    ("class A(Base[Card]):\n RUN", ""),
    ("class A(Card):\n if x: DONE = 'a'\n RUN", "ca"),
    ("class A(Card):\n DONE = 'a'\n def f(): global DONE\n RUN", "a"),
    ("class Card(Card):\n RUN", "c"),
    ("class A:\n class Card(Card):\n  RUN", "c"),
    ("class A:\n RUN\ndef make():\n class B(Wire, A): pass", "w"),
    // Where the order isn't certain, any ancestor's text may be the one.
    ("if x: Card = Wire\nclass A(Card):\n RUN", "jcw"),
    ("class A(Job, Card):\n RUN", "jc"),
    ("for x in xs:\n class A(A, Card):\n  RUN", "jc"),
    ("while x: A, B = B, A\nclass C(A, Card):\n RUN", "c"),
  )

  expect constants("{jobs}\n{code.replace("RUN", "def run(self): info(self.DONE)")}") == texts
}

test "a module's own call sees what a function gave its variable" {
  expect templates("S = 'a'\ndef g(): global S; S = h()\ng()\nlog.info('In ' + S)").has(`In {S}`)
}

test "a value that may come from elsewhere is a blank" {
  expect templates("S = 'a'\ndef f(): log.info('In ' + S)\ndef g(): global S; S = h()")
    == ["In a", `In {S}`]
  expect templates("s = 'a'\nfor x in xs: s += 'b'\nlog.info('In ' + s)").sorted()
    == ["In a", "In ab", `In {s}b`]
}

test "a message with too many forms keeps their common start" {
  options = List.filled_by(60, n => "if x: s += ' {n}'\n").join("")
  found = templates("s = f'Paid \{a} by'\n{options}log.info(s)")
  expect 1 <= found.size <= 32 and found.all(each => each.starts_with(`Paid {a} by`))
}

test "a call is found wherever it is in a function, whatever ends the lines" {
  source = "def f():\n @wrap(info('a'))\n def g(): pass\ndef h():\n x = 1\n return [\n  warn('b')]"
  expect templates(source.replace("\n", each("\n", "\r\n", "\r"))) == ["a", "b"]
}
