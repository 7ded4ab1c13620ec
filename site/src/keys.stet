// Who has the keys, and when. Her switches are keys, so they have to work wherever a stray touch
// has left her, and yet a helper has to be able to use the keyboard.
//
// `key_owner` is the rule, and everything that listens to her keys or moves the focus for them is
// in this file. switches.stet says which of the keys that reach her inbox count as presses.
import browser
import icons { Icon }
import router
import ../../share/route { Side }

// Switch boxes usually send Space and Enter, or 1 and 2.
const left_keys: List<Text> = ["ArrowLeft", " ", "1"]
const right_keys: List<Text> = ["ArrowRight", "Enter", "2"]
const switch_keys = left_keys + right_keys

fn side_for_key(key: Str) -> Side? {
  if left_keys.has(key) { :left } else if right_keys.has(key) { :right } else { none }
}

// These are the browser's, and a Mac never reports that one has lifted.
fn is_shortcut(event: KeyboardEvent) -> Bool { event.alt_key or event.ctrl_key or event.meta_key }

// ## Who has them

// Where a key can land. A typed screen has fields, where her keys can't be told from typing.
type Place = board | inbox_top_bar | typed_screen | other_screen

const typed_screens: List<Text> = ["account", "people", "phrases"]

type KeyOwner =
  | her_buttons   // Her switches press them, and Escape goes back a press.
  | way_back      // Any switch takes her to her inbox.
  | fields        // Her switches only type, so waiting takes her back.
  | helper        // Space and Enter work the controls, as on any page.
  | sign_in_form  // Someone is signing her in again.

table key_owner(has_session_ended: Bool, place: Place, is_tabbing: Bool) -> KeyOwner {
  true | _                               | _     => :sign_in_form
  _    | :typed_screen                   | _     => :fields
  _    | :inbox_top_bar or :other_screen | true  => :helper
  _    | :inbox_top_bar or :board        | _     => :her_buttons
  _    | :other_screen                   | false => :way_back
}

// This is true from a Tab until the next touch. She has no Tab, so a helper is at the keyboard.
var is_tabbing = false

// ## The focus

// Her inbox's board has this id, and on her other screens the way back has it.
pub const focus_id = "hears-switches"

// Goes around the screens of someone who has signed in. If it's her, a touch on the top bar, or on
// nothing in particular, hands the focus back.
pub view KeyFrame(is_hers: Bool, top_bar: view(), children: view()) {
  fn return_focus() {
    if is_hers { Window.focus(focus_id) }
  }

  <div
    class="shell"
    tabindex="-1"
    on.focus={return_focus()}
    on.keyup={if event.key == "Tab" { @is_tabbing = true }}
    on.pointerdown={@is_tabbing = false}
  >
    // allow(a11y): these are the clicks on its links, which a keyboard can make too.
    <header on.click={return_focus()}>top_bar()</header>
    children()
  </div>
}

// ## Which are down

// `is_new` is false once it has repeated, even if the browser doesn't call that a repeat.
data KeyDown { side: Side, is_new: Bool }

// By `code_of`.
var keys_down = Map<Text, KeyDown>()

// The side of each switch that's down.
pub live sides_down: List<Side> = @keys_down.map((_, key) => key.side)

// A key's name can change while it's down, as Shift makes "1" into "!", but its code can't.
fn code_of(event: KeyboardEvent) -> Text {
  if event.code.is_empty() { event.key } else { event.code }
}

// This runs on every screen, since a switch may still be down when her inbox appears. It hears each
// event before the listeners below do.
task follow_keys {
  window.on_keydown(event => {
    side = side_for_key(event.key) else return
    if is_shortcut(event) { return }
    code = code_of(event)
    @keys_down[code] = KeyDown { side, is_new: not event.repeat and not @keys_down.has(code) }
  }, capture: true)

  window.on_keyup(event => _ = @keys_down.swap_remove(code_of(event)), capture: true)

  // A key that's let go in another window may never be reported.
  window.on_blur(_ => @keys_down = Map())
  await until false
}

// ## On her inbox

// Gives her buttons the keys, wherever a mouse or a finger has left the focus. `sides_down` has
// already changed by the time that a handler is called.
pub helper inbox_keys(on.land: Side, on.lift, on.blur, on.escape) {
  task listen {
    document.on_keydown(event => key_down(event), capture: true)

    document.on_keyup(event => key_up(event), capture: true)
    window.on_blur(_ => on.blur())

    // The browser keeps the keys while a link or some text is being dragged.
    document.on_dragstart(event => event.prevent_default())
    await until false
  }

  fn key_down(event: KeyboardEvent) {
    if is_shortcut(event) or not is_for_buttons(event) { return }
    if event.key == "Escape" and not event.repeat { on.escape() }
    side = side_for_key(event.key) else return
    if @keys_down.get(code_of(event))?.is_new == true { on.land(side) }
    event.prevent_default()
    Window.focus(focus_id)
  }

  // It's heard whoever has the keys by now, so that no button is left down.
  fn key_up(event: KeyboardEvent) {
    if side_for_key(event.key) is not none and is_for_buttons(event) { event.prevent_default() }
    on.lift()
  }
}

fn is_for_buttons(event: KeyboardEvent) -> Bool {
  is_in_top_bar = event.target?.as<Element>()?.closest("header") is not none
  place: Place = if is_in_top_bar { :inbox_top_bar } else { :board }
  key_owner(Server.session_ended, place, @is_tabbing) is :her_buttons
}

// ## On her other screens

// A stray touch can take her off her inbox, so this brings her back. It's drawn in the layout,
// which sees the new address while the old screen still shows.
pub view WayBack() {
  if router.segments() == ["inbox"] {
    // `inbox_keys` has them.
  } else if router.shown_url().starts_with("/inbox") {
    <KeyKeepsInbox/>
  } else {
    <WayBackButton key={router.shown_url()}/>
  }
}

// Her inbox shows until a link away from it has loaded. A press there counts, and calls the link
// off.
view KeyKeepsInbox() {
  task listen {
    document.on_keydown(event => {
      if side_for_key(event.key) is not none and not event.repeat { router.replace("/inbox") }
    })

    await until false
  }
}

view WayBackButton() {
  live is_typed_in = typed_screens.has(router.segments().first() else "")
  live place: Place = if @is_typed_in { :typed_screen } else { :other_screen }

  // While this has the focus, a switch presses it, whoever has the keys otherwise.
  <button
    id={focus_id}
    class="primary way-back"
    autofocus
    on.click={router.push("/inbox")}
    on.keydown={
      if side_for_key(event.key) is none { return }
      event.prevent_default()
      router.push("/inbox")
    }
  >
    <Icon name={icons.inbox}/>
    "Back to my inbox"
  </button>
  match key_owner(Server.session_ended, @place, @is_tabbing) {
    :way_back => for name in switch_keys key name { <KeyLeadsBack name={name}/> }
    :fields => <WaitingLeadsBack/>
    :her_buttons | :helper | :sign_in_form => {}
  }
}

// This hears the key wherever the focus is, even in a dialog.
view KeyLeadsBack(name: Str) {
  task listen {
    loop {
      await Window.wait_for_key(name)
      router.push("/inbox")
    }
  }
}

// Her switches don't put this off, since she'll be trying them.
view WaitingLeadsBack() {
  var signs_of_use = 0

  task listen {
    document.on_pointerdown(_ => @signs_of_use += 1, capture: true)
    document.on_keydown(
      event => if side_for_key(event.key) is none { @signs_of_use += 1 },
      capture: true,
    )
    await until false
  }

  task go_back {
    restart on @signs_of_use

    await sleep(60s)

    // What was typed would otherwise be quoted on her inbox, in a notice that she can't dismiss.
    for element in document.query_selector_all("form").list() {
      if element.as<HTMLFormElement>() is some(form) { await form.reset() }
    }

    router.push("/inbox")
  }
}
