// The command: reads the terms and the file of loads, and prints the ticket or the whole day.
import cli
import io
import system
import ./crops
import ./day
import ./grain { MoistureStep, Order, Percent, PoundsPerBushel, Standard, Terms }
import ./load_columns { Scope }
import ./load_row { Row }
import ./loads
import ./one_crop
import ./refusal { Refusal }
import ./ticket

// Prints a ticket with the bushels payable on each truckload. FILE is a CSV file with the headings
// load, loaded, empty, moisture and dockage. Weights are in pounds, and readings in percent.
//
// Give either all five options from --standard to --order, or --terms. That settles a day in
// dollars, and FILE then needs the headings farmer and crop too. The terms are a CSV file with the
// headings crop, standard, shrink, handling, pounds-per-bushel, order, price and drying, and may
// have moisture-step too.
data Options {
  file: cli.FileOrDash,                 // the truckloads, or - for standard input
  standard: Standard?,                  // the buyer's standard moisture
  shrink: Percent?,                     // taken off for each point of moisture above the standard
  handling: Percent?,                   // taken off for spills and dust
  pounds_per_bushel: PoundsPerBushel?,  // such as 56 for corn
  order: StatedOrder?,                  // dockage,moisture,handling in the order to take them
  moisture_step: MoistureStep?,         // round moisture up to a multiple of 0.1, 0.25, 0.5 or 1
  terms_file: cli.File?,                // each crop's terms and price, in place of those six
}

Options is cli.Cli {
  file as "FILE",
  standard as "--standard PERCENT",
  shrink as "--shrink PERCENT",
  handling as "--handling PERCENT",
  pounds_per_bushel as "--pounds-per-bushel POUNDS",
  order as "--order A,B,C",
  moisture_step as "--moisture-step POINTS",
  terms_file as "--terms FILE"
}

type StatedOrder { deductions: Order }

StatedOrder is Shown, FromText {
  misfit = "must name dockage, moisture and handling once each, with commas between"

  fn text(self) -> Text { @deductions.map(deduction => deduction.name).join(",") }

  fn read(text: Str) -> StatedOrder? { StatedOrder { deductions: try grain.parse_order(text) } }
}

const exit_loads_refused = 1
const exit_bad_input = 2
const exit_output_lost = 3

fn report(exit_code: u8, message: Str) -> u8 {
  io.report(exit_code, "grain-ticket: {system.unquoted_line(message)}")
}

// An option or a file is bad, so nothing is printed.
type BadInput { message: Text }

fn missing(option: Str) -> BadInput { BadInput { message: "{option} is needed (see --help)" } }

fn Options.ticket_terms(self) -> Terms {
  Terms {
    standard: @standard else fail missing("--standard"),
    shrink_per_point: @shrink else fail missing("--shrink"),
    handling: @handling else fail missing("--handling"),
    pounds_per_bushel: @pounds_per_bushel else fail missing("--pounds-per-bushel"),
    order: @order?.deductions else fail missing("--order"),
    moisture_step: @moisture_step,
  }
}

// The name of one of the options that --terms replaces, if any was given.
fn Options.first_ticket_option(self) -> Text? {
  if @standard is not none { return "--standard" }
  if @shrink is not none { return "--shrink" }
  if @handling is not none { return "--handling" }
  if @pounds_per_bushel is not none { return "--pounds-per-bushel" }
  if @order is not none { return "--order" }
  if @moisture_step is not none { return "--moisture-step" }
  none
}

fn read_loads(options: Options, scope: Scope) -> List<Row> {
  loads_bytes = io.reader_or_stdin(options.file.path()).read_all() catch e {
    fail BadInput { message: "{e}" }
  }

  loads.read(loads_bytes, scope) catch e { fail BadInput { message: e.reason } }
}

fn read_crops(terms_file: cli.File) -> crops.Crops {
  terms_bytes = io.read(terms_file.path()) catch e { fail BadInput { message: "{e}" } }
  crops.read(terms_bytes) catch e { fail BadInput { message: "{terms_file.text()}: {e.reason}" } }
}

// Returns the exit code.
fn print(text: Str, refusals: [Refusal]) -> u8 {
  io.with_stdout(add => add(text)) catch e {
    return report(exit_output_lost, "the ticket is incomplete: {e}")
  }

  for refused in refusals {
    Log.line("grain-ticket: {system.unquoted_line(refused.message())}")
  }

  if refusals.is_empty() { 0 } else { exit_loads_refused }
}

fn print_ticket(options: Options) -> u8 {
  terms = options.ticket_terms()
  rows = read_loads(options, :one_ticket)
  one_crop.check(rows, terms) catch e { fail BadInput { message: e.reason } }
  written = ticket.write(rows, terms)
  print(written.text, written.refusals)
}

fn print_day(options: Options, terms_file: cli.File) -> u8 {
  if options.first_ticket_option() is some(option) {
    fail BadInput { message: "--terms can't be given with {option} (see --help)" }
  }

  known = read_crops(terms_file)
  written = day.write(read_loads(options, :whole_day), known)
  print(written.text, written.refusals)
}

fn run(options: Options) -> u8 {
  if options.terms_file is some(terms_file) {
    print_day(options, terms_file)
  } else {
    print_ticket(options)
  }
}

spec fn stated_terms(options: Options) -> Terms? {
  Terms {
    standard: try options.standard,
    shrink_per_point: try options.shrink,
    handling: try options.handling,
    pounds_per_bushel: try options.pounds_per_bushel,
    order: (try options.order).deductions,
    moisture_step: options.moisture_step,
  }
}

fn main() -> u8 {
  // Whenever the exit code is 0 or 1, the output is the whole ticket for the file that was read, on
  // the terms that were given. It's 0 only if no load was refused.
  claim if result <= 1 {
    any cli.read<Options>(_, _, _, _, _) returned given {
      given.terms_file is not none
        or stated_terms(given) is some(terms)
          and any io.Reader.read_all(_, _) returned loads_bytes {
            expected = ticket.write(loads.read(loads_bytes), terms)
            io.printed() == expected.text.bytes and (result == 0) == expected.refusals.is_empty()
          }
    }
  }

  // That ticket never pays two loads that name different crops.
  claim if result <= 1 {
    any cli.read<Options>(_, _, _, _, _) returned given {
      given.terms_file is not none
        or stated_terms(given) is some(terms)
          and any io.Reader.read_all(_, _) returned loads_bytes {
            one_crop.holds(loads.read(loads_bytes), terms)
          }
    }
  }

  // With --terms, the output is likewise the whole day, on the terms that were read.
  claim if result <= 1 {
    any cli.read<Options>(_, _, _, _, _) returned given {
      given.terms_file is none or any io.read(_, _) returned terms_bytes {
        any io.Reader.read_all(_, _) returned loads_bytes {
          expected = day.write(loads.read(loads_bytes, :whole_day), crops.read(terms_bytes))
          io.printed() == expected.text.bytes and (result == 0) == expected.refusals.is_empty()
        }
      }
    }
  }

  options = cli.read<Options>("grain-ticket", reject_repeats: true) catch e { return cli.report(e) }
  run(options) catch e { report(exit_bad_input, e.message) }
}
