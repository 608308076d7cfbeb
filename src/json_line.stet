// Reads a line that's a JSON object.
import json
import ./bad_option { BadOption }
import ./entry { Record }
import ./level

const field_names: List<Text> = ["message", "levelname", "name", "module", "funcName"]

// The top-level key that holds each of logging's fields, and the one that --group names.
pub type Keys { by_field: Map<Text, Text>, group: Text? }

// Reads a list such as "message=msg,levelname=level".
pub fn Keys.parse(list: Str, group: Str? = none) -> Keys {
  var by_field = Map<Text, Text>()
  for pair in list.split(',') {
    (field, after) = pair.cut('=')
    key = after else ""
    if not field_names.has(field) {
      fail BadOption {
        reason: "--json has \"{field}\", which isn't one of {field_names.join(", ")}",
      }
    }

    if key.is_empty() {
      fail BadOption { reason: "--json needs a key, as in {field}=KEY" }
    }

    if by_field.has(field) { fail BadOption { reason: "--json has {field} twice" } }
    by_field[field] = key
  }

  if not by_field.has("message") { fail BadOption { reason: "--json needs message=KEY" } }
  Keys { by_field, group }
}

// Returns none if the line doesn't fit.
pub fn Keys.record(self, line: [u8]) -> Record? {
  object = try parse(line)
  (first, rest) = (try @text(object, "message")).cut('\n')
  Record {
    message: if rest is none { first.bytes } else { first.trim_suffix("\r").bytes },
    origin: :decoded,
    later_lines: match rest {
      none => :absent
      some(later) => if later.is_blank() { :blank } else { :with_text }
    },
    level: level.from_any_case(@text(object, "levelname") else ""),
    logger: (@text(object, "name") else "").bytes,
    module: (@text(object, "module") else "").bytes,
    function: (@text(object, "funcName") else "").bytes,
    group: (@group_value(object) else "").bytes,
  }
}

fn Keys.group_value(self, object: json.Doc) -> Str? {
  from object, self

  key = try @group
  if object.at(key).value() is :text(spelling) | :number(spelling) { spelling } else { none }
}

fn Keys.text(self, object: json.Doc, field: Str) -> Str? {
  from object, self

  object.at(try @by_field.get(field)).as_text()
}

// Python writes NaN and Infinity, which JSON lacks. `make_strict` would forgive other faults too,
// so it's only used on a line that has one of those.
fn parse(line: [u8]) -> json.Doc? {
  if parse_strictly(line) is some(object) { return object }

  mended = json.make_strict(line, :null)
  has_nan = mended != json.make_strict(line, :text)
  if has_nan { parse_strictly(mended) } else { none }
}

fn parse_strictly(line: [u8]) -> json.Doc? {
  options = json.Options { allow_duplicates: true, keep_deeper_raw: true }
  json.parse_with(line, options) catch _ { return none }
}
