// The levels of Python's logging module, from the quietest.

pub type Level = debug | info | warning | error | critical
