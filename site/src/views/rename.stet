// Giving a line a name of the player's own.
import browser
import widgets/dialog
import ../dialogs
import ../rules/names { longest_name, name_refusal }
import ../rules/refusal { Refusal }
import ../rules/subject { Subject }
import ../session { bare_name_of, name_of }

pub view RenameButton(line: Str) {
  <button
    class="link rename"
    aria-label="Rename {bare_name_of(line)}"
    on.click={dialogs.show_rename(line)}
  >
    "Rename"
  </button>
}

// The page draws this once, for the buttons on the jar and in the book.
pub view RenameDialog() {
  if dialogs.renaming is some(renaming) {
    <dialog.Dialog class="renaming" aria-label="Rename a line" on.close={dialogs.close_rename()}>
      <NameForm line={renaming.line} asked={renaming.asked}/>
    </dialog.Dialog>
  }
}

view NameForm(line: Str, asked: Subject) {
  // The heading goes on naming her, even once a new fountain has a line in her place.
  var heading = "Rename {name_of(line)}"
  var typed = bare_name_of(line)
  var refusal: Refusal? = none

  fn confirm() {
    @refusal = name_refusal(@typed)
    if @refusal is not none { return Window.focus("new-name") }
    session.rename(asked, line, @typed)
    dialogs.close_rename()
  }

  <form on.submit={confirm()}>
    <h2>{@heading}</h2>
    <label>
      "Name"
      // It has no maxlength, which would cut a long name short without saying so.
      <input
        id="new-name"
        autofocus
        autocomplete="off"
        autocapitalize="none"
        spellcheck="false"
        aria-describedby="name-rule"
        aria-invalid={@refusal is not none}
        value={edit @typed}
        on.mount={element.select()}
      />
    </label>
    <div id="name-rule">
      if @refusal is some(reason) {
        <p class="danger" role="alert">{reason.message}</p>
      } else {
        <p class="muted">"Up to {longest_name} characters."</p>
      }
    </div>
    <footer>
      <button type="button" on.click={dialogs.close_rename()}>"Cancel"</button>
      <button class="primary">"Rename her"</button>
    </footer>
  </form>
}
