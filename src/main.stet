// invoice_match FOLDER
//
// A form for keying supplier invoices, and matching them to the orders and receipts in FOLDER.
import cli
import io
import screen_io { ScreenIo }
import system
import terminal
import extra/term_ui as ui
import ./books { Books }
import ./catalog { Catalog }
import ./view

// Matches supplier invoices to the orders and receipts in FOLDER, and saves them there.
data Options { folder: cli.File }

Options is cli.Cli { folder as "FOLDER" }

// How long the program has to finish after a signal such as SIGTERM.
const time_to_stop = 5s

// Takes over the terminal, runs the view until it ends, and then puts the terminal back.
fn run_on_screen(known: Catalog) -> ui.Ending {
  (ending, received) = terminal.full_screen(time_to_stop, screen => with ScreenIo = screen.io() {
    // `ui.run` would copy all of the orders and invoices at every key.
    ui.run_without_undo((edit provider) => with ui.View = edit provider { view.show(known) })
  })

  // If a signal stopped the program, it exits by that signal once main has returned.
  if received is some(signal) { Signals.exit_with_signal(signal) }
  ending
}

fn main() -> u8 {
  options = cli.read<Options>("invoice_match") catch e { return cli.report(e) }
  books = Books.open(options.folder.path()) catch problem {
    return io.report(1, "invoice_match: {system.unquoted_line(problem.message())}")
  }

  ending = run_on_screen(books.catalog) catch e {
    return io.report(1, "invoice_match: can't use the terminal: {e}")
  }

  match ending {
    :quit => 0
    :interrupted => 130  // as a shell reports Ctrl-C
  }
}
