// The dialogs that cover the page, and the questions that are asked in them.
import widgets/dialog
import ./rules/subject { Subject }
import ./session

pub var is_reading_help = false
pub var is_reading_book = false

// The line whose name is being typed.
pub data Renaming { line: Text, asked: Subject }
pub var renaming: Renaming? = none

var open_questions = 0

// No days pass meanwhile, since Pause is out of reach.
pub live is_any_open =
  @is_reading_help or @is_reading_book or @renaming is not none or @open_questions > 0

pub fn show_help(is_shown: Bool) { @is_reading_help = is_shown }
pub fn show_book(is_shown: Bool) { @is_reading_book = is_shown }
pub fn show_rename(line: Str) { @renaming = Renaming { line, asked: Subject(session.game) } }
pub fn close_rename() { @renaming = none }

// Asks before something is thrown away. A yes comes with what it was about, and a no is none.
pub fn confirm(question: Str, detail: Str, accept: Str) -> Subject? {
  asked = Subject(session.game)
  @open_questions += 1
  _answered = on_exit(() => @open_questions -= 1)
  is_sure = await dialog.confirm(question, detail: detail, accept: accept, is_destructive: true)
  if is_sure { asked } else { none }
}
