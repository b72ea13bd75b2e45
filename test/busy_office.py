#!/usr/bin/env python3
"""Runs the built program, $PROGRAM, on pseudo-terminals, in a folder with a busy year's data.

Four clerks then bill the same delivery at the same moment, and one keys a very long invoice.
A receipt that one of the oldest files has is then moved to a new order, and billed again.
They all credit that old invoice at once, and every line of the long one is credited.
Last, a held copy of the long one is canceled, and they all bring it back at once.
"""
import os

from folder import SUPPLIERS, Folder, matched_line, order_row
from terminal import Clerk

ORDERS = int(os.environ.get("ORDERS", 20_000))
LINES = 5
TERMS = "100,CTN,12,PCS,CTN=12"
SAVE = "\x13"
CREDIT = "\x12"
CANCEL = "\x04"
BRING_BACK = "\x02"


def write_office():
    """Every order has arrived in full, and all but the last 100 orders have been invoiced.

    The first half of the invoices are from before files had checksums.
    """
    folder = Folder("office")
    for order in range(1, ORDERS + 1):
        supplier, lines = f"S{order % SUPPLIERS}", []
        for line in range(1, LINES + 1):
            item, receipt = f"I{order}-{line}", f"PZ{order}"
            folder.add_order_line(order, line, supplier, item, f"Część {line}", TERMS)
            folder.add_receipt(order, line, receipt, 1200)
            lines.append(matched_line(order, line, item, 100, "CTN", 1200, {"receipt": receipt, "quantity": 1200}))
        if order <= ORDERS - 100:
            folder.add_invoice(supplier, lines)
    folder.write(checksums_from=ORDERS // 2 + 1)
    return folder


def move_old_receipt(order):
    """Moves the receipt of an order's first line to order NEW, and leaves an empty row behind."""
    with open("office/orders.csv", "a", encoding="utf-8") as file:
        file.write("\n" + order_row("NEW", 1, f"S{order % SUPPLIERS}", f"I{order}-1", "Moved", TERMS))
    with open("office/receipts.csv", "r+", encoding="utf-8") as file:
        rows = file.read().replace(f"\nVIS,{order},1,", "\n,,,,,,\nVIS,NEW,1,")
        file.seek(0)
        file.write(rows)


def add_held_copy(folder, file_number, new_id, number):
    """Saves an invoice again as a new one that's held, which is quicker than keying it."""
    count, invoice = folder.file_count(), folder.read_file(file_number)
    del invoice["checksum"]
    invoice["header"]["number"] = number
    invoice.update(version={"id": new_id, "revision": 1}, status="held",
                   notes=[{"to": "buyer", "name": "Anna", "text": "Too dear."}])
    folder.write_file(count + 1, invoice, int(folder.read_file(count)["checksum"], 16))


def header(number, total):
    return f"\x15vis\rS{ORDERS % SUPPLIERS}\r{number}\r5.1.2027\r\r{total}\r"


office = write_office()
clerks = [Clerk(office.name) for _ in range(4)]
try:
    for number, clerk in enumerate(clerks):
        clerk.step("start", "", "Vistula")
        clerk.step("header", header(f"NEW-{number}", 1200), "Line 1")
        clerk.step("line", f"I{ORDERS}-1\r1200\rpcs\r1200\r", "Ready for approval")
        clerk.step("review", SAVE, "can't be changed")

    for clerk in clerks:
        clerk.press("\r")
    answers = [clerk.wait_for("is saved as", "Not saved") for clerk in clerks]
    assert answers.count("is saved as") == 1, answers

    clerk = clerks[answers.index("is saved as")]
    clerk.step("", header("LONG", 300), "Line 1")
    for line in range(1, 301):
        clerk.step("line 300" if line == 300 else "", f"I{ORDERS}-2\r1\rpcs\r1\r", f"Line {line + 1} ")
    clerk.step("save", SAVE + "\r", "Ready for approval.")
    clerk.step("search", "\x0fready fv-12345", "Invoices (1)")

    assert len(office.read_file(ORDERS - 98)["lines"]) == 300
    assert office.file_count() == ORDERS - 98

    order = SUPPLIERS + ORDERS % SUPPLIERS
    move_old_receipt(order)
    clerk.step("", "\x1b", "Invoice number")
    clerk.step("new exports", header("MOVED", 1200), "Line 1")
    clerk.step("frozen", "moved\r100\r\r1200\r" + SAVE, f"PZ{order} is frozen, since order {order}/1")
    clerk.step("", "\r", "Held.")
    clerk.step("search by name", "\x0f\x15supplier held", "supplier held")
    assert "Invoices (1)" in clerk.screen() and "MOVED" in clerk.screen(), clerk.screen()

    for number, clerk in enumerate(clerks):
        clerk.step("", "\x18y" if answers[number] == "Not saved" else "\x1b", "New invoice")
        clerk.step("", f"\x0f\x15#{order}", f"#{order} Ready")
        clerk.step("credit", f"{CREDIT}K-{number}\r7.1.2027\r1200\r100\r1200\r{SAVE}", "gives")

    for clerk in clerks:
        clerk.press("\r")
    answers = [clerk.wait_for("is saved as", "only 0 CTN and 0.00 left") for clerk in clerks]
    assert answers.count("is saved as") == 1, answers

    clerk = clerks[answers.index("is saved as")]
    clerk.step("unfrozen", f"\x0f\x15moved\r{SAVE}\r", f"invoice #{ORDERS - 97}: Ready")
    clerk.step("", f"\x0f\x15long{CREDIT}K-LONG\r7.1.2027\r300\r", "Keyed 0.00 of 300.00")
    for line in range(1, 301):
        clerk.step("credit line 300" if line == 300 else "", "1\r1\r", f"Keyed {line}.00 ")
    clerk.step("save credit", SAVE + "\r", "is saved as")
    clerk.step("search credits", "\x0f\x15credit", "Invoices (2)")
    clerk.step("", "\x15long", "0.00 of 300.00 is left to pay")

    add_held_copy(office, ORDERS - 98, ORDERS - 96, "COPY")
    clerk.step("cancel", f"\x0f\x15copy{CANCEL}y", "is canceled")
    clerk.step("bring back", BRING_BACK + "y", "is back")
    clerk.step("", CANCEL + "y", "is canceled")
    for other in clerks:
        if other is not clerk:
            other.step("", "\x0f\x15copy", f"#{ORDERS - 96} Canceled")
        other.step("", BRING_BACK, "Bring back")

    for clerk in clerks:
        clerk.press("y")
    answers = [clerk.wait_for("is back", "Another clerk has changed") for clerk in clerks]
    assert answers.count("is back") == 1, answers
    for clerk in clerks:
        clerk.quit()
finally:
    for clerk in clerks:
        clerk.process.kill()
