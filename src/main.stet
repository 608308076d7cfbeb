// logsource [OPTIONS] SOURCE [LOG]
//
// Prints each line of a log with the Python statements that could have written it.
import cli
import io
import system
import ./catalog { Catalog }
import ./entry { no_group }
import ./escaping { escaped_with_names }
import ./layout { Layout }
import ./ranking
import ./report
import ./sources

// Matches log lines to the Python statements that wrote them. SOURCE is the application's folder,
// or one file. With no LOG, it reads standard input.
data Options {
  source: cli.File,
  log: cli.FileOrDash?,
  format: cli.AnyText?,  // the application's logging format, as in '%(levelname)s %(message)s'
  datefmt: cli.AnyText?,  // how that format's asctime is written, as in '%d/%b/%Y %H:%M:%S'
  json: Text?,  // each line is a JSON object with these keys, as in message=msg,levelname=level
  group: Text?,  // lines are only neighbors if they have the same value in this field or key
  brief: Bool,  // print one row for each line, with its number, where it came from and the line
}

Options is cli.Cli {
  source as "SOURCE"
  log as "LOG"
  format as "--format FORMAT"
  datefmt as "--datefmt FORMAT"
  json as "--json KEYS"
  group as "--group FIELD"
  brief as "--brief"
}

fn Options.layout(self) -> Layout { Layout.of(@format?.text(), @datefmt?.text(), @json, @group) }

type Failure = bad_option(Text) | read_failed(Text) | write_failed(Text)

// The error's own text would spell the path's bytes in another way than the report does.
fn unreadable(error: io.Error) -> Failure { :read_failed("\"{error.path}\": {error.reason}") }

fn read_log(log: cli.FileOrDash?) -> List<List<u8>> {
  var lines = List<List<u8>>()
  io.reader_or_stdin(log?.path()).each_line(line => lines.push(copy line))
  lines
}

// Returns the exit code, which is 1 if some of the source had to be left out.
fn run(options: Options) -> u8 {
  // It prints the findings for the whole log and the whole application, once each and in order.
  claim if succeeds {
    any sources.read_all(_, _) returned application {
      any read_log(_) returned lines {
        any Options.layout(given) returned layout {
          findings = ranking.explain(Catalog(application.files), layout.entries(lines))
          given == options
            and io.printed() == range_list(0, findings.size)
              .flat_map(at => report.finding_text(at + 1, findings[at], options.brief).bytes)
        }
      }
    }
  }

  // The exit code is only 0 if nothing was left out.
  claim if succeeds {
    every sources.read_all(_, _) returned application {
      (result == 0) == application.problems.is_empty()
    }
  }

  layout = options.layout() catch e { fail Failure.bad_option(e.reason) }
  source = options.source
  application = sources.read_all(source.path(), source.text()) catch e { fail unreadable(e) }

  for problem in application.problems { Log.line(complaint("skipped {problem}")) }
  if application.files.is_empty() {
    fail Failure.read_failed("found no Python that it could read in {source.text()}")
  }

  lines = read_log(options.log) catch e { fail unreadable(e) }
  entries = layout.entries(lines)
  if options.group is some(field)
      and not entries.is_empty()
      and entries.all(each => each.group == no_group) {
    Log.line(complaint("no line has a value for --group {field}, so they all form one group"))
  }

  catalog = Catalog(application.files)
  findings = ranking.explain(catalog, entries)
  report.print(findings, options.brief) catch e {
    fail Failure.write_failed("the output is incomplete: {e}")
  }

  if application.problems.is_empty() { 0 } else { 1 }
}

fn complaint(message: Str) -> LogLine {
  "logsource: {system.unquoted_line(escaped_with_names(message))}"
}

fn main() -> u8 {
  // The application and the log are only read.
  claim never uses files except [files.read]
  claim never uses programs

  // Nothing but the report or the help is printed.
  claim never uses Stdout except [report.print, cli.read, cli.report]
  claim report.print.calls.size <= 1

  // A valid command line is carried out, and exits with 0 or 1 only if `run` said so.
  claim cli.read called
  claim after cli.read<Options>(_) returned given { run(given) called }
  claim result > 1 or run never called or any run(_) returned code { result == code }

  options = cli.read<Options>("logsource") catch e { return cli.report(e) }
  run(options) catch failure {
    match failure {
      :bad_option(message) | :read_failed(message) => io.report(2, complaint(message))
      :write_failed(message) => io.report(3, complaint(message))
    }
  }
}
