// The state of the interface, and what the clerk can do to it.
import ./books { Books }
import ./credit_form { CreditForm }
import ./crediting { CreditDraft, Credited }
import ./header_form { BadField, Field, HeaderForm, read_date, read_total }
import ./invoice { CreditNote, DocumentId, Invoice, Version }
import ./line_form { LineForm }
import ./matching { Draft }
import ./problems { Problem }
import ./search

pub type Screen = header | lines | credit | invoices

pub type Dialog =
  // The invoice as it will be saved.
  | review(Invoice)
  | review_credit(CreditDraft, Credited)
  | cancel(Invoice)
  | cancel_credit(CreditNote)
  | bring_back(canceled: Version, held: Invoice)
  | discard
  | quit

pub data Message { text: Text, is_problem: Bool }

pub data App {
  books: Books,
  screen: Screen = :header,
  // Where Esc leads from the list of invoices.
  screen_before_list: Screen = :header,
  header: HeaderForm = HeaderForm {},
  // The highlighted company or supplier.
  suggestion: Size = 0,
  // It's there once the header has been accepted.
  lines: LineForm? = none,
  // The credit note that's being keyed, in place of an invoice.
  credit: CreditForm? = none,
  // The ids of the invoices and credit notes that `query` finds, and the position of the
  // highlighted one.
  query: Text = "",
  listed: List<DocumentId> = [],
  selected: Size = 0,
  dialog: Dialog? = none,
  // It's shown until the next key.
  message: Message? = none,
  // The input that the view should move to.
  next_focus: Text? = none,
}

// The held invoice that's being corrected.
pub fn App.reopened(self) -> Version? { @lines?.draft.replaces }

// Enter checks a field and moves on, and in the last field it accepts the header.
pub fn App.enter_header_field(edit self, field: Field) {
  var offered = @header.suggestions(@books.catalog, field)
  if not @refresh() or not @check_own_changes() { return }

  // A code that has only just been exported wasn't there to be offered.
  if @suggestion == 0 and @header.is_known_code(@books.catalog, field) {
    offered = @header.suggestions(@books.catalog, field)
  }

  if offered.get(@suggestion) is some(chosen) { @header.text(field) = chosen.code }
  @suggestion = 0
  {
    @header.check(@books, @reopened(), field)
    if Field.all.get(Int(field) + 1) is some(next) {
      @next_focus = next.name
    } else {
      @accept_header()
    }
  } catch bad {
    @point_out(bad)
  }
}

// The lines are kept if the clerk has come back to correct the header.
fn App.accept_header(edit self) {
  header = @header.read(@books, @reopened())
  if edit @lines is some(form) {
    form.draft.header = header
    form.update(@books)
  } else {
    @lines = LineForm.new(@books, Draft { header })
  }

  (@screen, @next_focus) = (:lines, "item")
}

pub fn App.accept_line(edit self) {
  edit form = @lines else return
  form.accept(@books) catch bad { return @point_out(bad) }
  @next_focus = "item"
}

// Moves up or down the invoice's lines.
pub fn App.move_line(edit self, by: Int) {
  if not @check_line_is_accepted() { return }
  edit form = @lines else return
  position = form.position + by
  if 0 <= position <= form.draft.lines.size { form.go_to(@books, position) }
  @next_focus = "item"
}

pub fn App.remove_line(edit self) {
  if not @check_is_not_credited() { return }
  if edit @lines is some(form) { form.remove(@books) }
  @next_focus = "item"
}

// Leaves the current line as it was. From an empty new line, it goes back to the header.
pub fn App.step_back(edit self) {
  edit form = @lines else return
  if form.has_pending_change() or form.position < form.draft.lines.size {
    form.go_to(@books, form.draft.lines.size)
    @next_focus = "item"
  } else if @check_is_not_credited() {
    (@screen, @next_focus) = (:header, Field.total.name)
  }
}

// Matches the invoice against the latest files, and shows what would be saved.
pub fn App.review(edit self) {
  if not @check_line_is_accepted() or not @refresh() or not @check_own_changes() { return }
  form = @lines else return
  @dialog = :review(@books.prepare(form.draft) catch problem { return @warn(problem.message()) })
}

// Whatever goes wrong, what was keyed stays in the form.
pub fn App.save(edit self, reviewed: Invoice) {
  draft = @lines?.draft else return
  @dialog = none
  var id = 0
  if not @try_books((edit books) => id = books.save(draft, reviewed)) { return }
  @clear_form()
  @inform("{draft.header.number} is saved as invoice #{id}: {reviewed.status.label}.")
}

// Starts a credit note for the selected invoice.
pub fn App.start_credit(edit self) {
  if not @check_form_is_free() or not @refresh() { return }
  saved = @listed_at(@selected) else return
  if saved.status is :canceled or @credit_note_at(@selected) is not none {
    return @warn("Only a held or ready invoice can be credited.")
  }

  @open_credit(CreditForm.new(saved, none))
}

fn App.open_credit(edit self, take form: CreditForm) {
  (@credit, @screen, @next_focus) = (form, :credit, Field.number.name)
}

// Enter checks the credit note's number, date or total, and moves on.
pub fn App.enter_credit_field(edit self, field: Field) {
  if not @refresh() { return }
  form = @credit else return
  {
    if field is :number {
      form.check_number(@books)
      @next_focus = Field.date.name
    } else if field is :date {
      _ = read_date(form.date)
      @next_focus = Field.total.name
    } else {
      _ = read_total(form.total)
      @next_focus = "quantity"
    }
  } catch bad {
    @point_out(bad)
  }
}

pub fn App.accept_credit_line(edit self) {
  if not @refresh() { return }
  edit form = @credit else return
  _ = form.read_line() catch bad { return @point_out(bad) }
  if form.position + 1 < form.credits.size { form.position += 1 }
  @next_focus = "quantity"
}

pub fn App.review_credit(edit self) {
  if not @refresh() or not @check_own_changes() { return }
  edit form = @credit else return
  draft = form.read(@books) catch bad { return @point_out(bad) }
  reviewed = @books.prepare_credit(draft) catch problem { return @warn(problem.message()) }
  @dialog = :review_credit(draft, reviewed)
}

pub fn App.save_credit(edit self, draft: CreditDraft, reviewed: Credited) {
  with_remark = CreditDraft { ..draft, remark: @credit?.remark else return }
  @dialog = none
  var id = reviewed.note.id
  if not @try_books((edit books) => id = books.save_credit(with_remark, reviewed)) { return }

  @clear_form()
  @inform(
    "{draft.header.number} is saved as credit note #{id.label()}: {reviewed.note.status.label}. Invoice #{id.invoice} is {reviewed.invoice.status.name}."
  )
}

// The company stays, since a clerk usually has a pile for each.
pub fn App.clear_form(edit self) {
  @header = HeaderForm { company: @header.company }
  (@lines, @credit, @dialog, @suggestion) = (none, none, none, 0)
  (@screen, @next_focus) = (:header, Field.company.name)
}

pub fn App.has_unsaved_work(self) -> Bool {
  @lines is not none or @credit is not none or @header != HeaderForm { company: @header.company }
}

// If the folder can't be read, it still lists the invoices that were.
pub fn App.open_list(edit self) {
  _ = @refresh()
  @search()
  if @screen is not :invoices { @screen_before_list = @screen }
  (@screen, @next_focus) = (:invoices, "search")
}

pub fn App.close_list(edit self) {
  @screen = @screen_before_list
  @next_focus = match @screen {
    :lines => "item"
    :credit => Field.number.name
    :header | :invoices => Field.company.name
  }
}

pub fn App.search(edit self) {
  (@listed, @selected) = (search.find(@books.catalog, @books.ledger, @query), 0)
}

// The invoice that's in this row, or whose credit note is.
pub fn App.listed_at(self, row: Size) -> read Invoice? {
  @books.ledger.find((try @listed.get(row)).invoice)
}

pub fn App.credit_note_at(self, row: Size) -> read CreditNote? {
  (try @listed_at(row)).credit_note(@listed[row])
}

// Puts the selected invoice or credit note in the form, where it's matched against the latest
// files.
pub fn App.reopen(edit self) {
  if not @check_form_is_free() or not @refresh() { return }
  saved = @selected_if_held() else return
  if @credit_note_at(@selected) is some(note) { return @open_credit(CreditForm.new(saved, note)) }
  @header = HeaderForm.of(saved)
  @lines = LineForm.new(@books, Draft.of(saved))
  (@screen, @next_focus) = (:lines, "item")
}

pub fn App.ask_to_cancel(edit self) {
  saved = @selected_if_held() else return
  @dialog = if @credit_note_at(@selected) is some(note) {
    :cancel_credit(note)
  } else {
    :cancel(saved)
  }
}

pub fn App.cancel(edit self, version: Version) {
  @dialog = none
  if @try_books((edit books) => books.cancel(version)) {
    @inform("Invoice #{version.id} is canceled. Its receipts and its number are free again.")
  }
}

pub fn App.cancel_credit(edit self, note: CreditNote) {
  @dialog = none
  if @try_books((edit books) => books.cancel_credit(note)) {
    @inform("Credit note #{note.id.label()} is canceled. Its number is free again.")
  }
}

pub fn App.ask_to_bring_back(edit self) {
  if not @refresh() { return }
  saved = @listed_at(@selected) else return @warn("No invoice is selected.")
  if @credit_note_at(@selected) is not none {
    return @warn("A credit note only comes back with the invoice that it was canceled with.")
  }

  held = @books.ledger.before_cancel(saved.version.id) else return @warn(
    "Only a canceled invoice can be brought back, and this one is {saved.status.name}."
  )
  @dialog = :bring_back(saved.version, held)
}

pub fn App.bring_back(edit self, version: Version) {
  @dialog = none
  if @try_books((edit books) => books.bring_back(version)) {
    @inform("Invoice #{version.id} is back, and is held.")
  }
}

// Returns the selected row's invoice, if what's in that row is held.
fn App.selected_if_held(edit self) -> Invoice? {
  saved = copy try @listed_at(@selected)
  if (@credit_note_at(@selected)?.status else saved.status) is :held { return saved }
  @warn("Only a held {@listed[@selected].kind()} can be changed or canceled.")
  none
}

// What's in the form, for messages.
pub fn App.form_kind(self) -> Str {
  if @credit is none { "invoice" } else { "credit note" }
}

fn App.check_form_is_free(edit self) -> Bool {
  if not @has_unsaved_work() { return true }
  @warn("First save or discard the {@form_kind()} that you're keying.")
  false
}

fn App.check_is_not_credited(edit self) -> Bool {
  if @lines?.is_credited() != true { return true }
  @warn(Problem.refused(:credited).message())
  false
}

fn App.check_line_is_accepted(edit self) -> Bool {
  if @lines?.has_pending_change() != true { return true }
  @warn("First finish this line with Enter in its amount, or drop the change with Esc.")
  false
}

// Returns false, and says why, if the form can't be saved because of what this clerk has done.
fn App.check_own_changes(edit self) -> Bool {
  obstacle = if @credit is some(form) {
    @books.own.obstacle_to_credit(@books.ledger, form.invoice.version.id, form.replaces)
  } else if @reopened() is some(opened) {
    @books.own.obstacle_to_invoice(@books.ledger, opened.id)
  } else {
    none
  }

  @warn(obstacle?.message() else return true)
  false
}

// Returns false, and says why, if the folder can't be read.
fn App.refresh(edit self) -> Bool { @try_books((edit books) => books.refresh()) }

// Returns false, and says why, if the action fails. It may have read new files even then, so the
// forms are brought up to date either way.
fn App.try_books(edit self, action: fn(edit Books) fails Problem) -> Bool {
  var is_done = true
  action(edit @books) catch problem {
    @warn(problem.message())
    is_done = false
  }

  if edit @lines is some(form) {
    @books.own.follow(@books.ledger, edit form.draft)
    form.update(@books)
  }

  if edit @credit is some(form) { form.update(@books) }
  is_done
}

fn App.point_out(edit self, bad: BadField) {
  @warn(bad.message)
  @next_focus = bad.field
}

fn App.warn(edit self, text: Str) { @message = Message { text, is_problem: true } }

fn App.inform(edit self, text: Str) { @message = Message { text, is_problem: false } }
