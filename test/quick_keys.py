#!/usr/bin/env python3
"""Keys invoices into the built program a key at a time, and fails if any key in a line is slow.

It goes by the processor time that the program uses, so that a busy machine doesn't fail it.
"""
import os
import sys

from folder import Folder, matched_line
from terminal import Clerk

LIMIT = 0.1
SAVE = "\x13"


class Office(Folder):
    """A folder whose orders are all for pieces at 2.00."""

    def order(self, order, line, supplier, item, count, receipts, units="PCS,"):
        self.add_order_line(order, line, supplier, item, "Goods", f"{count},PCS,2.00,{units}")
        for number, pieces in receipts:
            self.add_receipt(order, line, number, pieces)

    def invoice(self, supplier, lines):
        """Adds a ready invoice. Each line is an order, its line, an item, a receipt and a count."""
        return self.add_invoice(supplier, [
            matched_line(order, line, item, count, "PCS", 2 * count,
                         {"receipt": receipt, "quantity": count, "pack": {"unit": "PCS", "size": 1}})
            for order, line, item, receipt, count in lines
        ])

    def hold(self, order, lines):
        """Adds a held invoice from S0, whose lines are matched when it's reopened."""
        held = self.invoice("S0", lines)
        held.update(status="held", notes=[{"to": "buyer", "name": "Anna", "text": "Not matched."}])
        held["header"].update(number="HELD", order=str(order))
        for line in held["lines"]:
            line["matched"] = None

    def key(self, order, lines, first=0):
        """Keys an invoice from S0, which has to be ready and have just these lines and receipts.

        To save time, the lines before `first` can come from a held invoice.
        """
        if first:
            self.hold(order, lines[:first])
        self.write()
        clerk = Clerk(self.name)
        try:
            total = sum(2 * line[-1] for line in lines)
            clerk.step("", "", "Vistula")
            if first:
                clerk.step("", "\x0fheld\r", f"Line {first + 1} ")
                clerk.step("", "\x1b", "Net total")
                clerk.step("", f"\x15{total}\r", f"Line {first + 1} ")
            else:
                clerk.step("", f"vis\rS0\rNEW\r5.1.2027\r{order}\r{total}\r", "Line 1 ")

            slowest = 0
            for at, (_, _, item, _, count) in enumerate(lines[first:], first):
                for key in f"{item}\r{count}\r\r{2 * count}\r":
                    before = processor_time(clerk)
                    clerk.press(key)
                    clerk.read_frame()
                    slowest = max(slowest, processor_time(clerk) - before)
                    assert slowest <= LIMIT, f"{self.name}: a key in line {at + 1} took {slowest:.2f} s"
                clerk.wait_for(f"Line {at + 2} ")
            clerk.step("", SAVE + "\r", "Ready for approval.")
        finally:
            clerk.process.kill()

        print(f"{self.name}: the slowest key took {slowest:.2f} s")
        matches = [line["matched"] for line in self.read_file(len(self.invoices) + 1)["lines"]]
        assert [
            (int(each["order_line"]["order"]), each["order_line"]["line"], part["receipt"], part["quantity"])
            for each in matches for part in each["allocations"]
        ] == [(order, line, receipt, count) for order, line, _, receipt, count in lines]


def processor_time(clerk):
    with open(f"/proc/{clerk.process.pid}/stat") as file:
        fields = file.read().rsplit(")", 1)[1].split()
    return (int(fields[11]) + int(fields[12])) / os.sysconf("SC_CLK_TCK")


def numbered_within_each_order():
    """100,000 order lines all have a receipt 1."""
    office = Office("numbered")
    for order in range(1, 5001):
        lines = [(order, line, f"I{order}-{line}x", "1", 100) for line in range(1, 21)]
        for _, line, item, receipt, count in lines:
            office.order(order, line, f"S{order % 20}", item, count, [(receipt, count)])
        if order < 5000:
            office.invoice(f"S{order % 20}", lines)
    office.key("", lines)


def many_deliveries():
    """A year's order has ten deliveries a day, and each month's invoice has a line for each."""
    office = Office("deliveries")
    lines = [(4600, 1, "milk", f"PZ-{i}", 1000 + i % 97) for i in range(1, 3601)]
    office.order(4600, 1, "S0", "MILK", 100_000_000, [line[3:] for line in lines])
    for month in range(11):
        office.invoice("S0", lines[300 * month:300 * month + 300])
    office.key("", lines[3300:])


def same_items_in_every_order():
    """It's those 100,000 lines, but each supplier has just 20 items. Half of the receipts are too
    old to be in the export, which leaves their lines short, and the rest are half invoiced."""
    office = Office("same-items")
    for order in range(1, 5001):
        receipt = "2" if order == 5000 else "1"
        lines = [(order, line, f"I-{line}x", receipt, 100) for line in range(1, 21)]
        for _, line, item, _, count in lines:
            office.order(order, line, f"S{order % 20}", item, 200, [(receipt, 200)] if order > 2500 else [])
        if order < 5000:
            office.invoice(f"S{order % 20}", lines)
    office.key(5000, lines, first=17)


def an_order_for_each_delivery():
    """One item has 3,600 orders, each with a receipt 1, and the invoice is for the last 300."""
    office = Office("daily-orders")
    lines = [(order, 1, "milk", "1", 1000 + order % 97) for order in range(1, 3601)]
    for order, line, _, receipt, count in lines:
        office.order(order, line, "S0", "MILK", count, [(receipt, count)])
    for month in range(11):
        office.invoice("S0", lines[300 * month:300 * month + 300])
    office.key("", lines[3300:], first=297)


def many_free_deliveries():
    """None of 3,600 deliveries is invoiced, and the invoice is for the newest 1,000."""
    office = Office("free-deliveries")
    lines = [(4600, 1, "milk", f"PZ-{i}", 1000 + i) for i in range(1, 3601)]
    office.order(4600, 1, "S0", "MILK", 100_000_000, [line[3:] for line in lines])
    office.key("", lines[2600:], first=997)


def many_deliveries_beside_short_lines():
    """Three years' orders number their deliveries alike. The earlier two have lost their first
    3,300, and one of them is now counted in other units."""
    office = Office("short-lines")
    for order, units in [(4400, "ML,PCS=10"), (4500, "PCS,"), (4600, "PCS,")]:
        lines = [(order, 1, "milk", f"{i}", 1000 + i % 97) for i in range(1, 3601)]
        listed = lines if order == 4600 else lines[3300:]
        office.order(order, 1, "S0", "MILK", 10_000_000, [line[3:] for line in listed], units)
        if order < 4600:
            office.invoice("S0", lines)
    office.key(4600, lines[3300:], first=297)


if not os.path.exists("/proc/self/stat"):
    with open(os.environ["SKIP_FILE"], "w") as file:
        file.write("It needs /proc, to read the program's processor time.")
    sys.exit()

failures = []
for case in [numbered_within_each_order, many_deliveries, same_items_in_every_order,
             an_order_for_each_delivery, many_free_deliveries, many_deliveries_beside_short_lines]:
    try:
        case()
    except AssertionError as failure:
        failures.append(f"{case.__name__} failed. {failure}")
sys.exit("\n".join(failures) or 0)
