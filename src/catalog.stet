// What the purchasing and warehouse systems know, read from the CSV files that they export.
import csv { Csv }
import ./amounts { Amount, Percent }

pub data Company {
  code: Text,
  name: Text,
  currency: Text,
  price_percent: Percent,
  price_limit: Amount,
  quantity_percent: Percent,
}

Company is Csv { code as "company" }

pub data BadFile { message: Text }

pub fn read_companies(text: Str) -> List<Company> {
  csv.decode<Company>(text, ',') catch e { fail BadFile { message: "companies.csv: {e}" } }
}
