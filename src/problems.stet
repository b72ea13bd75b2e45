// Why the books couldn't be read or changed, and what the clerk is told.
import ./amounts { money_text, quantity_text }
import ./invoice { Portion }
import ./ledger { Refusal }
import ./reclaiming { Obstacle }

pub type Problem =
  | unreadable(Text)
  | unwritable(Text)
  // The write failed, but the file may be there all the same.
  | unconfirmed(Text)
  | refused(Refusal)
  | no_lines
  // The lines don't add up to the total.
  | unbalanced
  // The invoice isn't what the clerk reviewed, because of another save or a new export.
  | changed
  | credits_nothing
  // The company has left the export, so there are no tolerances to judge a credit by.
  | no_company
  // The line with this number has only this much left to credit.
  | over_credited(line: Int, unit: Text, left: Portion)
  | stays_canceled(Obstacle)

pub fn Problem.message(self) -> Text {
  match self {
    :unreadable(reason) => reason
    :unwritable(reason) => "The save failed: {reason}"
    :unconfirmed(reason) => "It may have been saved, so look in the list (Ctrl-O). {reason}"
    :refused(:repeated(id, first)) => "Repeated number: {id.kind()} #{id.label()} is {first.number}, dated {first.date}, for {money_text(first.total)} at {first.company}."
    :refused(:out_of_date) => "Another clerk has changed this invoice since you opened it."
    :refused(:credited) => "It has credit notes, so only its order lines and its remark can change."
    :refused(:impossible_credits) => "The invoice's credit notes don't fit it."
    :no_lines => "The invoice has no lines."
    :unbalanced => "The lines don't add up to the net total."
    :changed => "Not saved: receipts or orders have changed meanwhile. Check the new match."
    :no_company => "The invoice's company is no longer in companies.csv, so it has no tolerances."
    :credits_nothing => "A credit note has to credit a quantity or an amount."
    :over_credited(line, unit, left) => "Line {line} has only {quantity_text(left.quantity)} {unit} and {money_text(left.amount)} left to credit."
    :stays_canceled(obstacle) => "It stays canceled: {obstacle.reason()}."
  }
}
