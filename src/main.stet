// fairchart --as-of DATE [--wait DAYS] [--front SEATS] [--json] [FILE]
//
// Ranks webcomics by how well they keep their readers.
import cli
import io
import system
import time { Date }
import ./chart
import ./counts
import ./export
import ./front
import ./report
import ./seating { GenreLimit, Plan, Seats }
import ./waiting { Cutoff, Days }

type PageSeats = Int where it >= 1

// Ranks webcomics by how well they keep their readers.
data Options {
  file: cli.File?,         // the counts, as CSV (default: standard input)
  as_of: Date,             // the day on which the counts were taken, such as 2027-01-04
  wait_days: Days = 14,    // how long a reader has to continue
  seats: PageSeats?,       // add a front page with this many seats
  new_seats: Seats?,       // how many of them are kept for newcomers (default: half, rounded down)
  per_genre: GenreLimit?,  // how many kept seats, and how many open ones, a genre may have
  new_days: Days?,         // how old a newcomer's releases may be (default: 90)
  stall_days: Days?,       // how long a series may go without a release (default: 60)
  json: Bool,              // print JSON in place of tables
}
  where new_seats is none or seats is not none, "--new-seats needs --front",
    per_genre is none or seats is not none, "--per-genre needs --front",
    new_days is none or seats is not none, "--new-days needs --front",
    stall_days is none or seats is not none, "--stall-days needs --front",
    (new_seats else 0) <= (seats else 0), "--new-seats can't be more than --front"

// --as-of doesn't default to today, since with an old file that would count waiting readers as
// lost.
Options is cli.Cli {
  file as "FILE",
  as_of as "--as-of DATE",
  wait_days as "--wait DAYS",
  seats as "--front SEATS",
  new_seats as "--new-seats N",
  per_genre as "--per-genre N",
  new_days as "--new-days DAYS",
  stall_days as "--stall-days DAYS"
}

fn Options.front_request(self) -> front.Request? {
  seats = try @seats
  front.Request {
    plan: Plan { seats, new_seats: @new_seats else (seats / 2), per_genre: @per_genre },
    new_days: @new_days else 90,
    stall_days: @stall_days else 60,
  }
}

// Prints the message on standard error, with any control characters escaped.
fn complain(message: Str) { Log.line("fairchart: {system.unquoted_line(message)}") }

fn complain_of_each(messages: [Text]) {
  claim every message in messages {
    any complain(said) returned _ { said == message }
  }

  for message in messages { complain(message) }
}

spec fn is_page_asked_for(page: front.Page?) -> Bool {
  last cli.read<Options> returned asked and match page {
    some(shown) => last front.page returned made and identical(shown, made)
    none => asked.seats is none
  }
}

fn main() -> u8 {
  // The chart is built from all of the input, once it's accepted, with the day and the wait that
  // were asked for.
  claim before counts.read(text) {
    last io.Reader.read_all returned input and text.bytes == input
  }

  claim before chart.build(catalog, cutoff) {
    last counts.read returned accepted
      and identical(catalog, accepted)
      and last cli.read<Options> returned asked
      and cutoff.as_of == asked.as_of
      and cutoff.wait_days == asked.wait_days
  }

  // A front page is made from that chart and those counts, with the numbers that were asked for.
  claim before front.page(shown, catalog, request) {
    last chart.build returned built
      and identical(shown, built)
      and last counts.read returned accepted
      and identical(catalog, accepted)
      and last cli.read<Options> returned asked
      and asked.seats == request.plan.seats
      and request.plan.new_seats == (asked.new_seats else request.plan.seats.floor_div(2))
      and request.plan.per_genre == asked.per_genre
      and request.new_days == (asked.new_days else 90)
      and request.stall_days == (asked.stall_days else 60)
  }

  // That page is shown exactly if one was asked for.
  claim before report.text(_, page) { is_page_asked_for(page) }
  claim before export.json_text(_, page) { is_page_asked_for(page) }

  // Nothing is printed but that chart and that page, whole and at most once.
  claim before report.text(shown, _) { last chart.build returned built and identical(shown, built) }
  claim before export.json_text(shown, _) {
    last chart.build returned built and identical(shown, built)
  }

  claim before io.write_stdout(printed) {
    (last report.text returned tables and printed == tables.bytes)
      or (last export.json_text returned document and printed == document.bytes)
  }

  claim io.write_stdout.calls.size <= 1
  claim never uses Stdout except [io.write_stdout, cli.read, cli.report]  // Those two print --help.

  // With valid options, an exit code of 0 means that it was written.
  claim result != 0 or cli.read<Options> failed _ or io.write_stdout returned _

  // With valid options, any input that could be read as text is given to counts.read.
  claim cli.read<Options> failed _
    or io.reader_or_stdin failed _
    or io.Reader.read_all failed _
    or (last io.Reader.read_all returned input and input.utf8() is none)
    or counts.read called

  // Rejected counts give no chart, and accepted ones do.
  claim not counts.read returned _ or io.write_stdout called
  claim counts.read never failed or (result == 1 and io.write_stdout never called)

  // Each of a rejection's messages is passed on.
  claim after counts.read(_) failed rejected {
    any complain_of_each(messages) returned _ { messages == rejected.messages }
  }

  options = cli.read<Options>("fairchart") catch e { return cli.report(e) }
  input = io.reader_or_stdin(options.file?.path()).read_all() catch e {
    complain("{e}")
    return 2
  }

  text = input.utf8() else {
    complain("the counts aren't UTF-8 text")
    return 1
  }

  catalog = counts.read(text) catch e {
    complain_of_each(e.messages)
    return 1
  }

  built = chart.build(catalog, Cutoff { as_of: options.as_of, wait_days: options.wait_days })
  page = options.front_request().map(request => front.page(built, catalog, request))
  output = if options.json { export.json_text(built, page) } else { report.text(built, page) }
  io.write_stdout(output) catch e {
    complain("the output is incomplete: {e}")
    return 3
  }

  0
}
