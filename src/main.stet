// dilute [--reuse-wells] [ORDER]
//
// Reads an order from a file or standard input, and prints the plan that makes it.
import cli
import io
import system
import ./order
import ./report
import ./schedule

// Plans the equal-parts mixes that make some blends of dye. An order has lines like these:
//
//   stock red blue water
//   blend pink 4 drops red 30% water 70% within 1%
//   blend slate 1 drop red 1 blue 2 water 6 within 0.5%
//   blend sky 2 drops blue 30% red 0.5% water rest within 2% except red 5%rel
data Options {
  order: cli.FileOrDash?,  // the order's file, or else standard input
  reuse_wells: Bool,       // mix in emptied wells again, and say how many wells the plan needs
}

Options is cli.Cli { order as "ORDER" }

const exit_bad_order = 1
const exit_unreadable = 2
const exit_output_lost = 3

fn main() -> u8 {
  options = cli.read<Options>("dilute") catch e { return cli.report(e) }
  input = io.reader_or_stdin(options.order?.path()).read_all() catch e {
    return give_up(exit_unreadable, "{e}")
  }

  text = input.utf8() else return give_up(exit_bad_order, "the order isn't UTF-8 text")
  wanted = order.parse(text) catch mistake {
    return give_up(exit_bad_order, "line {mistake.line}: {mistake.message}")
  }

  planned = schedule.make(wanted) catch impossible {
    return give_up(exit_bad_order, reason_for(impossible))
  }

  io.with_stdout(print => report.write(planned, print, options.reuse_wells)) catch e {
    return give_up(exit_output_lost, "the output is incomplete: {e}")
  }

  0
}

fn reason_for(impossible: schedule.Impossible) -> Text {
  name = impossible.blend
  if impossible.must_be_exact {
    "equal mixes can't make {name} exactly, so it needs a tolerance above 0%"
  } else {
    "no fractions with denominators up to 2^60 keep every dye of {name} within its tolerance"
  }
}

// Prints the message on standard error, with any control characters escaped, and returns the code.
fn give_up(exit_code: u8, message: Str) -> u8 {
  io.report(exit_code, "dilute: {system.unquoted_line(message)}")
}
