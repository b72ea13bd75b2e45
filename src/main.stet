// invoice_match FOLDER
//
// A form for keying supplier invoices, and matching them to the orders and receipts in FOLDER.
import cli
import io
import screen_io { ScreenIo }
import system
import terminal
import extra/term_ui as ui
import ./app { App }
import ./books { Books }
import ./view

// **Rule 5.** The program only ever adds files, so it can't overwrite or remove a saved invoice.
claim never uses files except [files.read, io.make_folders, io.save_new]

// Whatever it saves goes through a function that requires a proof of rules 1 and 2.
claim never uses io.save_new except [Books.append, Books.append_credit]

// Matches supplier invoices to the orders and receipts in FOLDER, and saves them there.
data Options { folder: cli.File }

Options is cli.Cli { folder as "FOLDER" }

// How long the program has to finish after a signal such as SIGTERM.
const time_to_stop = 5s

// Everything is done by keys, which leaves the mouse free for copying a note.
const screen_options = ui.Options { uses_mouse: false, uses_alt: false }

// Takes over the terminal, runs the view until it ends, and then puts the terminal back.
fn run_on_screen(edit app: App) -> ui.Ending {
  (ending, received) = terminal.full_screen(time_to_stop, screen => with ScreenIo = screen.io() {
    // `ui.run` would copy all of the orders and invoices at every key.
    ui.run_without_undo(screen_options, (edit provider) => with ui.View = edit provider {
      view.show(edit app)
    })
  })

  // If a signal stopped the program, it exits by that signal once main has returned.
  if received is some(signal) { Signals.exit_with_signal(signal) }
  ending
}

fn main() -> u8 {
  options = cli.read<Options>("invoice_match") catch e { return cli.report(e) }
  books = Books.open(options.folder.path()) catch problem {
    return io.report(1, "invoice_match: {system.unquoted_line(problem.message())}")
  }

  var app = App { books }
  ending = run_on_screen(edit app) catch e {
    return io.report(1, "invoice_match: can't use the terminal: {e}")
  }

  match ending {
    :quit => 0
    :interrupted => 130  // as a shell reports Ctrl-C
  }
}
