// These tests run the real main on a simulated machine.
import extra/tui
import server/scenarios {
  HostProcess, becomes_true, read_file, run_command, start_command, write_file,
}
import ./samples { demo_files }

fn with_demo(scene: fn()) {
  scenarios.run(main, autostart: false, files: demo_files(), scene)
}

fn screen(clerk: HostProcess) -> Text {
  var pane = tui.Pane.new(80, 24, 0)
  _ = pane.push(clerk.terminal_output().bytes)
  pane.frame(0).text()
}

// Types the keys, and waits for the screen to show the text.
fn press(clerk: HostProcess, keys: Str, expected: Str) {
  clerk.type_text(keys)
  _ = becomes_true(5s, () => screen(clerk).contains(expected))
  expect screen(clerk).contains(expected)
}

fn start_clerk() -> HostProcess {
  clerk = start_command("demo", has_terminal: true)
  press(clerk, "", "Vistula Foods")
  clerk
}

test "Ctrl-Q quits, and Ctrl-C isn't a success" with scenarios {
  with_demo(() => {
    (keys, exit_code) = each(("\x11", 0), ("\x03", 130))
    clerk = start_clerk()
    clerk.type_text(keys)
    expect clerk.wait_for_exit(1s) == exit_code
  })
}

test "two clerks key the same delivery, and the second one's invoice is held" with scenarios {
  with_demo(() => {
    (ann, bob) = (start_clerk(), start_clerk())
    press(ann, "vis\rpap\rA\r5.1.2027\r\r4200\rpaper\r70\r\r4200\r\x13", "Save A")
    press(bob, "vis\rpap\rB\r5.1.2027\r\r4200\rpaper\r70\r\r4200\r\x13", "Save B")
    press(ann, "\r", "invoice #1: Ready for approval")
    ann.signal(:kill)
    press(bob, "\r", "Not saved")
    press(bob, "\x13\r", "invoice #2: Held")
    press(start_clerk(), "\x0f", "no receipt for 350 PCS")
  })
}

fn save_paper_as_ready() -> HostProcess {
  keys = "vis\rpap\rA1\r5.1.2027\r4501\r2400\rpaper\r40\r\r2400\r\x13\r"
  clerk = start_clerk()
  press(clerk, keys, "invoice #1: Ready for approval")
  clerk
}

test "an empty row stops nobody, and a partly filled one stops the program" with scenarios {
  with_demo(() => {
    receipts = read_file("demo/receipts.csv") else panic("the demo has receipts")
    write_file("demo/receipts.csv", "{receipts},,,,,,\n")
    _ = save_paper_as_ready()

    write_file("demo/receipts.csv", "{receipts},,,,,,\n,,,PZ-9,,,\n")
    refused = run_command("demo")
    expect refused.exit_code == 1
      and refused.stderr.contains("receipts.csv")
      and refused.stderr.contains("line 15")
  })
}

test "exports with semicolons may have empty rows of any length" with scenarios {
  with_demo(() => {
    for (path, bytes) in demo_files() {
      var rows =
        bytes.utf8_lossy().replace(",", ";").replace(".", ",").lines().map(row => Text(row))
      rows.insert(2, ";;;\n  ")
      write_file(path, rows.join("\n"))
    }

    _ = save_paper_as_ready()
  })
}

test "a stray file in invoices/ only stops the start if it has a number for a name" with scenarios {
  with_demo(() => {
    first = save_paper_as_ready()
    first.type_text("\x11")
    expect first.wait_for_exit(1s) == 0

    write_file("demo/invoices/notes.txt", "Call Anna.")
    press(start_clerk(), "\x0f", "Invoices (1)")

    write_file("demo/invoices/2027.json", "\{}")
    refused = run_command("demo")
    expect refused.exit_code == 1 and refused.stderr.contains("invoices/0000002.json is missing")
  })
}

test "the program says so if there's no terminal or no folder" with scenarios {
  with_demo(() => {
    expect run_command("demo").stderr.contains("can't use the terminal")
    missing = run_command("elsewhere")
    expect missing.exit_code == 1 and missing.stderr.contains("no such file or folder")
  })
}
