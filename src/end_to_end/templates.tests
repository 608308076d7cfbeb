// Which lines a call's message fits, given its numbers and its constants.
import server/scenarios
import ../main { app_of, expect_brief, expect_report }

test "a number's blank takes no words" with scenarios {
  source = `
    import logging
    log = logging.getLogger("bank")
    def charge(what, amount):
        log.info("Charged %s %.2f", what, amount)
    `
  input = `
    INFO Charged annual fee 25.00
    INFO Charged Ann a fee
    INFO Charged host 10.0.0.1
    `
  expect_report("app", app_of(source), input, `
    1 | INFO Charged annual fee 25.00
        pay.py:4 in charge
          template  "Charged {what} {amount}"
          value     what = "annual fee"
          value     amount = "25.00"
    2 | INFO Charged Ann a fee
        no match
    3 | INFO Charged host 10.0.0.1
        no match
    `)
}

test "a date isn't an integer" with scenarios {
  source = `
    import logging
    log = logging.getLogger("bank")
    def by_number(number):
        log.info("Closed batch %d", number)
    def by_day(day):
        log.info("Closed batch %s", day)
    def rerun(day, run):
        log.info("Reran %s-%d", day, run)
    `
  input = `
    INFO Closed batch 2027-01-08
    INFO Closed batch -7
    INFO Reran 2027-01-08-3
    `
  expect_report("app", app_of(source), input, `
    1 | INFO Closed batch 2027-01-08
        pay.py:6 in by_day
          template  "Closed batch {day}"
          value     day = "2027-01-08"
    2 | INFO Closed batch -7
        2 equally good candidates:
        pay.py:4 in by_number
          template  "Closed batch {number}"
          value     number = "-7"
        pay.py:6 in by_day
          template  "Closed batch {day}"
          value     day = "-7"
    3 | INFO Reran 2027-01-08-3
        pay.py:8 in rerun
          template  "Reran {day}-{run}"
          value     day = "2027-01-08"
          value     run = "3"
    `)
}

test "a number fits with its padding and its flags" with scenarios {
  source = `
    import logging
    log = logging.getLogger("bank")
    def rate(x):
        log.info("Rate is <%+12.2E>", x)
    def rows(n):
        log.info("Rows are <%-5d>", n)
    def fee(x):
        log.info("Fee is <%#.0f>", x)
    def limit(x):
        log.info("Limit is <%06f>", x)
    `
  input = `
    INFO Rate is <   +1.25E-03>
    INFO Rate is <        +NAN>
    INFO Rows are <-42  >
    INFO Fee is <3.>
    INFO Limit is <-00inf>
    `
  expect_report("app", app_of(source), input, `
    1 | INFO Rate is <   +1.25E-03>
        pay.py:4 in rate
          template  "Rate is <{x}>"
          value     x = "   +1.25E-03"
    2 | INFO Rate is <        +NAN>
        pay.py:4 in rate
          template  "Rate is <{x}>"
          value     x = "        +NAN"
    3 | INFO Rows are <-42  >
        pay.py:6 in rows
          template  "Rows are <{n}>"
          value     n = "-42  "
    4 | INFO Fee is <3.>
        pay.py:8 in fee
          template  "Fee is <{x}>"
          value     x = "3."
    5 | INFO Limit is <-00inf>
        pay.py:10 in limit
          template  "Limit is <{x}>"
          value     x = "-00inf"
    `)
}

test "a constant is found beside a comprehension that reuses its name" with scenarios {
  source = `
    import logging
    log = logging.getLogger("bank")
    msg = "Batch closed with %d rows"
    def close(rows):
        kept = [msg for msg in rows]
        log.info(msg, len(kept))
    `
  input = `
    INFO Batch closed with 3 rows
    `
  expect_report("app", app_of(source), input, `
    1 | INFO Batch closed with 3 rows
        pay.py:6 in close
          template  "Batch closed with {len(kept)} rows"
          value     len(kept) = "3"
    `)
}

test "a class's constant isn't put down to an unrelated class" with scenarios {
  source = `
    import logging
    log = logging.getLogger("bank")
    class Job:
        DONE = "Job finished"
    class Card(Job):
        DONE = "Card charged"
        def run(self):
            log.info("Starting")
            Wire().run()
            log.info(self.DONE)
    class Wire(Job):
        DONE = "Wire sent"
        def run(self):
            log.info(self.DONE)
    class Abroad:
        DONE = "Sent abroad"
    class Foreign(Abroad, Wire):
        pass
    `
  input = `
    INFO Starting
    INFO Wire sent
    INFO Card charged
    INFO Sent abroad
    `
  expect_brief("app", app_of(source), input, `
    1 | pay.py:8 in Card.run | INFO Starting
    2 | pay.py:14 in Wire.run | INFO Wire sent
    3 | pay.py:10 in Card.run | INFO Card charged
    4 | pay.py:14 in Wire.run | INFO Sent abroad
    `)
}
