// A stray touch can take her to another screen, so either of her buttons brings her back.
import icons { Icon }
import router
import ./switches { side_for_key, switch_keys }

// This is true from a Tab until the next touch. She has no Tab, so a helper is at the keyboard, and
// needs Space and Enter for the controls.
var is_tabbing = false

pub fn set_tabbing(is_so: Bool) { @is_tabbing = is_so }

// Like the form for signing in again, these have fields where her keys can't be told from typing.
const typed_screens: List<Text> = ["account", "people"]

pub view WayBack() {
  live is_typed_in = Server.session_ended or typed_screens.has(router.segments().first() else "")

  <button
    id="hears-switches"
    class="primary way-back"
    autofocus
    on.click={router.push("/inbox")}
    on.keydown={
      if side_for_key(event.key) is none { return }
      event.prevent_default()
      router.push("/inbox")
    }
  >
    <Icon name={icons.inbox}/>
    "Back to my inbox"
  </button>
  if not @is_tabbing and not @is_typed_in {
    for name in switch_keys key name { <KeyLeadsBack name={name}/> }
  }
}

// This hears the key wherever the focus is, even in a dialog.
view KeyLeadsBack(name: Str) {
  task listen {
    loop {
      await Window.wait_for_key(name)
      router.push("/inbox")
    }
  }
}
