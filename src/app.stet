// The state of the interface, and what the clerk can do to it.
import ./books { Books }
import ./header_form { BadField, Field, HeaderForm }
import ./invoice { Header }

pub data Message { text: Text, is_problem: Bool }

pub data App {
  books: Books,
  header: HeaderForm = HeaderForm {},
  // The highlighted company or supplier.
  suggestion: Size = 0,
  accepted: Header? = none,
  // It's shown until the next key.
  message: Message? = none,
  // The input that the view should move to.
  next_focus: Text? = none,
}

// Enter checks a field and moves on, and in the last field it accepts the header.
pub fn App.enter_header_field(edit self, field: Field) {
  if @header.suggestions(@books.catalog, field).get(@suggestion) is some(chosen) {
    @header.text(field) = chosen.code
  }

  @suggestion = 0
  if field is :number and not @refresh() { return }
  {
    @header.check(@books, field)
    if Field.all.get(Int(field) + 1) is some(next) {
      @next_focus = next.name
    } else {
      @accepted = @header.read(@books)
    }
  } catch bad {
    @point_out(bad)
  }
}

// Returns false, and says why, if the folder can't be read.
fn App.refresh(edit self) -> Bool {
  @books.refresh() catch problem {
    @warn(problem.message())
    return false
  }

  true
}

fn App.point_out(edit self, bad: BadField) {
  @warn(bad.message)
  @next_focus = bad.field
}

fn App.warn(edit self, text: Str) { @message = Message { text, is_problem: true } }
