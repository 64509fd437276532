// fairchart --as-of DATE [--wait DAYS] [--json] [FILE]
//
// Ranks webcomics by how well they keep their readers.
import cli
import io
import system
import time { Date }
import ./chart
import ./counts
import ./export
import ./report
import ./waiting { Cutoff, Days }

// Ranks webcomics by how well they keep their readers.
data Options {
  file: cli.File?,       // the counts, as CSV (default: standard input)
  as_of: Date,           // the day on which the counts were taken, such as 2027-01-04
  wait_days: Days = 14,  // how long a reader has to continue
  json: Bool,            // print JSON in place of tables
}

// --as-of doesn't default to today, since with an old file that would count waiting readers as
// lost.
Options is cli.Cli {
  file as "FILE", as_of as "--as-of DATE", wait_days as "--wait DAYS"
}

// Prints the message on standard error, with any control characters escaped.
fn complain(message: Str) { Log.line("fairchart: {system.unquoted_line(message)}") }

fn complain_of_each(messages: [Text]) {
  claim every message in messages {
    any complain(said) returned _ { said == message }
  }

  for message in messages { complain(message) }
}

fn main() -> u8 {
  // The chart is built from all of the input, once it's accepted, with the day and the wait that
  // were asked for.
  claim before counts.read(text) {
    last io.Reader.read_all returned input and text.bytes == input
  }

  claim before chart.build(catalog, cutoff) {
    last counts.read returned accepted
      and identical(catalog, accepted)
      and last cli.read<Options> returned asked
      and cutoff.as_of == asked.as_of
      and cutoff.wait_days == asked.wait_days
  }

  // Nothing is printed but that chart, whole and at most once.
  claim before report.text(shown) { last chart.build returned built and identical(shown, built) }
  claim before export.json_text(shown) {
    last chart.build returned built and identical(shown, built)
  }

  claim before io.write_stdout(printed) {
    (last report.text returned tables and printed == tables.bytes)
      or (last export.json_text returned document and printed == document.bytes)
  }

  claim io.write_stdout.calls.size <= 1
  claim never uses Stdout except [io.write_stdout, cli.read, cli.report]  // Those two print --help.

  // With valid options, an exit code of 0 means that it was written.
  claim result != 0 or cli.read<Options> failed _ or io.write_stdout returned _

  // With valid options, any input that could be read as text is given to counts.read.
  claim cli.read<Options> failed _
    or io.reader_or_stdin failed _
    or io.Reader.read_all failed _
    or (last io.Reader.read_all returned input and input.utf8() is none)
    or counts.read called

  // Rejected counts give no chart, and accepted ones do.
  claim not counts.read returned _ or io.write_stdout called
  claim counts.read never failed or (result == 1 and io.write_stdout never called)

  // Each of a rejection's messages is passed on.
  claim after counts.read(_) failed rejected {
    any complain_of_each(messages) returned _ { messages == rejected.messages }
  }

  options = cli.read<Options>("fairchart") catch e { return cli.report(e) }
  input = io.reader_or_stdin(options.file?.path()).read_all() catch e {
    complain("{e}")
    return 2
  }

  text = input.utf8() else {
    complain("the counts aren't UTF-8 text")
    return 1
  }

  catalog = counts.read(text) catch e {
    complain_of_each(e.messages)
    return 1
  }

  built = chart.build(catalog, Cutoff { as_of: options.as_of, wait_days: options.wait_days })
  output = if options.json { export.json_text(built) } else { report.text(built) }
  io.write_stdout(output) catch e {
    complain("the output is incomplete: {e}")
    return 3
  }

  0
}
