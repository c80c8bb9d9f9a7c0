// The menu for choosing, adding, naming and removing the children.
import icons { Icon }
import unicode
import widgets/dialog
import widgets/menus
import ./saved
import ./steps
import ./typing { with_letters_apart }

type Naming = new_reader | rename(id: Int, name: Text)

pub view ReaderMenu() {
  var naming: Naming? = none

  <menus.Menu id="readers" class="reader-button" aria-label="Reader: {saved.reader.label()}">
    view label() {
      <Icon name={icons.smile}/>
      <span class="name">{saved.reader.label()}</span>
      <Icon name={icons.chevron_down}/>
    }
    for reader in saved.readers {
      <menus.RadioItem
        checked={reader.id == saved.reader.id}
        on.click={saved.choose_reader(reader.id)}
      >
        {reader.label()}
      </menus.RadioItem>
    }
    <hr/>
    <menus.MenuItem on.click={@naming = :rename(saved.reader.id, saved.reader.name)}>
      if saved.reader.name.is_empty() { "Name this reader" } else { "Rename this reader" }
    </menus.MenuItem>
    <menus.MenuItem on.click={@naming = :new_reader}>"Add a reader"</menus.MenuItem>
    <menus.MenuItem on.click={ask_to_remove(saved.reader.id, saved.reader.label())}>
      "Remove this reader"
    </menus.MenuItem>
  </menus.Menu>
  if @naming is some(purpose) {
    <NameDialog purpose={purpose} on.close={@naming = none}/>
  }
}

action ask_to_remove(id: Int, label: Text) {
  skip if running

  detail = "The ticked sounds and the record of every word will be erased."
  if await dialog.confirm(
    "Remove {label}?",
    detail: detail,
    accept: "Remove",
    is_destructive: true,
  ) {
    saved.remove_reader(id)
    steps.show(:sounds)
  }
}

view NameDialog(purpose: Naming, on.close) {
  var typed: Text = if purpose is :rename(_, name) { name } else { "" }
  live title = if purpose is :new_reader { "Add a reader" } else { "Name this reader" }

  <dialog.Dialog aria-label={@title} on.close={on.close()}>
    <form
      on.submit={
        save_name(purpose, with_letters_apart(unicode.trim(@typed)))
        on.close()
      }
    >
      <h2>{@title}</h2>
      <label>
        "First name"
        <input autofocus maxlength="24" autocomplete="off" value={edit @typed}/>
        <small>"It goes on the take-home page, and is kept only in this browser."</small>
      </label>
      <footer>
        <button type="button" on.click={on.close()}>"Cancel"</button>
        <button class="primary" disabled={unicode.trim(@typed).is_empty()}>"Save"</button>
      </footer>
    </form>
  </dialog.Dialog>
}

fn save_name(purpose: Naming, name: Str) {
  match purpose {
    :rename(id, _) => saved.rename_reader(id, name)
    :new_reader => {
      saved.add_reader(name)
      steps.show(:sounds)
    }
  }
}
