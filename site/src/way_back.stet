// A stray touch can take her to another screen, so either of her buttons brings her back. Where
// they can't, waiting does.
import browser
import icons { Icon }
import router
import ./switches { side_for_key, switch_keys }

// This is true from a Tab until the next touch. She has no Tab, so a helper is at the keyboard, and
// needs Space and Enter for the controls.
pub var is_tabbing = false

pub fn set_tabbing(is_so: Bool) { @is_tabbing = is_so }

// These have fields where her keys can't be told from typing.
const typed_screens: List<Text> = ["account", "people", "phrases"]

pub view WayBack() {
  live is_typed_in = typed_screens.has(router.segments().first() else "")

  <button
    id="hears-switches"
    class="primary way-back"
    autofocus
    on.click={router.push("/inbox")}
    on.keydown={
      if side_for_key(event.key) is none { return }
      event.prevent_default()
      router.push("/inbox")
    }
  >
    <Icon name={icons.inbox}/>
    "Back to my inbox"
  </button>
  if Server.session_ended {
    // The keys, and the time, belong to whoever is signing her in again.
  } else if @is_typed_in {
    <WaitingLeadsBack/>
  } else if not @is_tabbing {
    for name in switch_keys key name { <KeyLeadsBack name={name}/> }
  }
}

// Her switches don't put this off, since she'll be trying them.
view WaitingLeadsBack() {
  var signs_of_use = 0

  task listen {
    document.on_pointerdown(_ => @signs_of_use += 1, capture: true)
    document.on_keydown(
      event => if side_for_key(event.key) is none { @signs_of_use += 1 },
      capture: true,
    )
    await until false
  }

  task go_back {
    restart on @signs_of_use

    await sleep(60s)

    // What was typed would otherwise be quoted on her inbox, in a notice that she can't dismiss.
    for element in document.query_selector_all("form").list() {
      if element.as<HTMLFormElement>() is some(form) { await form.reset() }
    }

    router.push("/inbox")
  }
}

// This hears the key wherever the focus is, even in a dialog.
view KeyLeadsBack(name: Str) {
  task listen {
    loop {
      await Window.wait_for_key(name)
      router.push("/inbox")
    }
  }
}

// Her inbox shows until a link away from it has loaded. A press there counts, and calls the link
// off.
pub view KeyKeepsInbox() {
  task listen {
    document.on_keydown(event => {
      if side_for_key(event.key) is not none and not event.repeat { router.replace("/inbox") }
    })

    await until false
  }
}
