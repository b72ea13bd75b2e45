"""Writes a folder for the scripts: the four exports, and the files of invoices that were saved."""
import json
import os
import zlib

SUPPLIERS = 20


class Folder:
    """Its one company is VIS, and its suppliers are S0 to S19."""

    def __init__(self, name):
        self.name, self.orders, self.receipts, self.invoices = name, [], [], []

    def add_order_line(self, *cells):
        self.orders.append(order_row(*cells))

    def add_receipt(self, order, line, number, pieces):
        self.receipts.append(f"VIS,{order},{line},{number},2026-12-01,{pieces},PCS")

    def add_invoice(self, supplier, lines):
        """Adds a ready invoice, whose lines come from `matched_line`, and returns it."""
        number = len(self.invoices) + 1
        header = {"company": "VIS", "supplier": supplier, "number": f"FV/{number}", "date": "2026-12-02",
                  "order": "", "total": sum(line["keyed"]["amount"] for line in lines)}
        self.invoices.append({"version": {"id": number, "revision": 1}, "status": "ready", "header": header,
                              "lines": lines, "notes": [], "remark": ""})
        return self.invoices[-1]

    def write(self, checksums_from=None):
        """The files before the number `checksums_from` are as an early build saved them, with none."""
        os.makedirs(f"{self.name}/invoices")
        for name, rows in dict(
            companies=["company,name,currency,price_percent,price_limit,quantity_percent", "VIS,Vistula,PLN,2,50,5"],
            suppliers=["supplier,name"] + [f"S{n},Supplier {n}" for n in range(SUPPLIERS)],
            orders=["company,order,line,supplier,item,description,quantity,unit,price,base_unit,packs,buyer,warehouse"]
            + self.orders,
            receipts=["company,order,line,receipt,date,quantity,unit"] + self.receipts,
        ).items():
            with open(f"{self.name}/{name}.csv", "w", encoding="utf-8") as file:
                file.write("\n".join(rows))

        checksum = 0
        for number, invoice in enumerate(self.invoices, 1):
            is_sealed = checksums_from is not None and number >= checksums_from
            checksum = self.write_file(number, invoice, checksum, is_sealed)

    def write_file(self, number, invoice, earlier_checksum, is_sealed=True):
        """Returns the checksum of the files up to this one."""
        text = json.dumps(invoice)
        checksum = zlib.crc32(text.encode(), earlier_checksum)
        with open(self.path(number), "w") as file:
            file.write(f'{{"checksum":"{checksum:08x}",{text[1:]}' if is_sealed else text)
        return checksum

    def read_file(self, number):
        with open(self.path(number)) as file:
            return json.load(file)

    def file_count(self):
        return len(os.listdir(f"{self.name}/invoices"))

    def path(self, number):
        return f"{self.name}/invoices/{number:07}.json"


def order_row(order, line, supplier, item, description, terms):
    """`terms` has the cells for the quantity, the unit, the price, the base unit and the packs."""
    return f"VIS,{order},{line},{supplier},{item},{description},{terms},Anna,Skawina"


def matched_line(order, line, item, count, unit, amount, part):
    """A line at the order's price, whose pieces are all in this part of a receipt."""
    key = {"company": "VIS", "order": str(order), "line": line}
    return {
        "keyed": {"item": item, "quantity": count, "unit": unit, "amount": amount, "order_line": key},
        "matched": {"order_line": key, "base_unit": "PCS", "quantity": part["quantity"], "value": amount,
                    "allocations": [part]},
    }
