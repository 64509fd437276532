// fairchart [FILE]
//
// Ranks webcomics by how well they keep their readers.
import cli
import io
import system
import ./counts

// Ranks webcomics by how well they keep their readers.
data Options {
  file: cli.File?,  // the counts, as CSV (default: standard input)
}

Options is cli.Cli { file as "FILE" }

// Prints the message on standard error, with any control characters escaped.
fn complain(message: Str) { Log.line("fairchart: {system.unquoted_line(message)}") }

fn main() -> u8 {
  options = cli.read<Options>("fairchart") catch e { return cli.report(e) }
  input = io.reader_or_stdin(options.file?.path()).read_all() catch e {
    complain("{e}")
    return 2
  }

  text = input.utf8() else {
    complain("the counts aren't UTF-8 text")
    return 1
  }

  catalog = counts.read(text) catch e {
    for message in e.messages { complain(message) }
    return 1
  }

  io.write_stdout("{catalog.size} series\n") catch e {
    complain("the output is incomplete: {e}")
    return 3
  }

  0
}
