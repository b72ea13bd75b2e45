# Supplier invoice matching
A terminal form for keying supplier invoices, and matching them to orders and deliveries.
