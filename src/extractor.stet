// Finds the logging statements in Python source. extractor.py answers the port with Python's ast
// module, which parses the source and runs none of it.
import ./flow { Step }
import ./level { Level }
import ./loggers { Logger }
import ./template { Template }

// One form of one line that a logging call can write. A call whose message has several forms, or
// several lines, has a Statement for each that reads differently.
pub data Statement {
  line: Int,
  function: Text,  // Such as Ledger.post, or <module>.
  level: Level?,   // None if the call doesn't say, or works it out as it runs.
  is_print: Bool,
  logger: Logger,
  template: Template,
  conditions: List<Text>,  // Those around the call in its function, from the outermost.
}

// The body of a function, or of a class or a module.
pub data Function { statements: List<Statement>, steps: List<Step> }

// `loggers` has those that the module makes, which other modules may import and use.
pub data Module { functions: List<Function>, loggers: List<Logger> }
pub data Unparsable { reason: Text }

pub port Extractor {
  // The source is bytes, since a Python file may declare its own encoding.
  extract(source: [u8]) readonly -> Module fails Unparsable
}
