// The command: reads the terms and the file of loads, and prints the ticket.
import cli
import io
import system
import ./grain { Order, Percent, PoundsPerBushel, Terms }
import ./loads
import ./ticket

// Prints a ticket with the bushels payable on each truckload. FILE is a CSV file with the headings
// load, loaded, empty, moisture and dockage. Weights are in pounds, and readings in percent.
data Options {
  file: cli.FileOrDash,                // the truckloads, or - for standard input
  standard: Percent,                   // the buyer's standard moisture
  shrink: Percent,                     // taken off for each point of moisture above the standard
  handling: Percent,                   // taken off for spills and dust
  pounds_per_bushel: PoundsPerBushel,  // such as 56 for corn
  order: StatedOrder,                  // dockage,moisture,handling in the order to take them
}

Options is cli.Cli {
  file as "FILE",
  standard as "--standard PERCENT",
  shrink as "--shrink PERCENT",
  handling as "--handling PERCENT",
  pounds_per_bushel as "--pounds-per-bushel POUNDS",
  order as "--order A,B,C"
}

type StatedOrder { deductions: Order }

StatedOrder is Shown, FromText {
  misfit = "must name dockage, moisture and handling once each, with commas between"

  fn text(self) -> Text { @deductions.map(deduction => deduction.name).join(",") }

  fn read(text: Str) -> StatedOrder? { StatedOrder { deductions: try grain.parse_order(text) } }
}

const exit_loads_refused = 1
const exit_bad_input = 2
const exit_output_lost = 3

fn report(exit_code: u8, message: Str) -> u8 {
  io.report(exit_code, "grain-ticket: {system.unquoted_line(message)}")
}

spec fn stated_terms(options: Options) -> Terms {
  Terms {
    standard: options.standard,
    shrink_per_point: options.shrink,
    handling: options.handling,
    pounds_per_bushel: options.pounds_per_bushel,
    order: options.order.deductions,
  }
}

fn main() -> u8 {
  // Whenever the exit code is 0 or 1, the output is the whole ticket for the file that was read, on
  // the terms that were given. It's 0 only if no load was refused.
  claim if result <= 1 {
    any cli.read<Options>(_, _, _, _, _) returned given {
      any io.Reader.read_all(_, _) returned contents {
        expected = ticket.write(loads.read(contents), stated_terms(given))
        io.printed() == expected.text.bytes and (result == 0) == expected.refusals.is_empty()
      }
    }
  }

  options = cli.read<Options>("grain-ticket", reject_repeats: true) catch e { return cli.report(e) }
  terms = Terms {
    standard: options.standard,
    shrink_per_point: options.shrink,
    handling: options.handling,
    pounds_per_bushel: options.pounds_per_bushel,
    order: options.order.deductions,
  }

  file = io.reader_or_stdin(options.file.path()).read_all() catch e {
    return report(exit_bad_input, "{e}")
  }

  rows = loads.read(file) catch e { return report(exit_bad_input, e.reason) }
  printed = ticket.write(rows, terms)
  io.with_stdout(add => add(printed.text)) catch e {
    return report(exit_output_lost, "the ticket is incomplete: {e}")
  }

  for refusal in printed.refusals { Log.line("grain-ticket: {system.unquoted_line(refusal)}") }
  if printed.refusals.is_empty() { 0 } else { exit_loads_refused }
}
