// Turns the ups and downs of keys, switches and fingers into presses that she meant.
import browser
import ../../share/pace { Pace }
import ../../share/route { Side }

// Switch boxes usually send Space and Enter, or 1 and 2.
const left_keys: List<Text> = ["ArrowLeft", " ", "1"]
const right_keys: List<Text> = ["ArrowRight", "Enter", "2"]
pub const switch_keys = left_keys + right_keys

pub fn side_for_key(key: Str) -> Side? {
  if left_keys.has(key) { :left } else if right_keys.has(key) { :right } else { none }
}

// These are the browser's, and a Mac never reports that one has lifted.
pub fn is_shortcut(event: KeyboardEvent) -> Bool {
  event.alt_key or event.ctrl_key or event.meta_key
}

// Something that can be on a button. Assistive software can click with no pointer.
pub type Presser = key(Text) | finger(Int) | mouse | software

// A key's name can change while it's down, as Shift makes "1" into "!", but its code can't.
pub fn Presser.of_key(event: KeyboardEvent) -> Presser {
  :key(if event.code.is_empty() { event.key } else { event.code })
}

pub fn Presser.of_pointer(event: PointerEvent) -> Presser {
  if event.touch or event.pen { :finger(event.id) } else { :mouse }
}

// These are followed on every screen, since one may still be down when her inbox appears.
var keys_down = Map<Presser, Side>()

task follow_keys {
  window.on_keydown(event => {
    side = side_for_key(event.key) else return
    if not is_shortcut(event) { @keys_down[Presser.of_key(event)] = side }
  }, capture: true)

  window.on_keyup(event => _ = @keys_down.swap_remove(Presser.of_key(event)), capture: true)
  window.on_blur(_ => @keys_down = Map())
  await until false
}

// A button is down from when the first presser lands on it until the last one lifts. That counts as
// a press, unless she has held it for long enough to mean "back".
pub helper switches(pace: Pace, on.press: Side, on.hold) {
  pub var held: Side? = none
  var is_spent = false

  // Unlike `held`, this includes a button that's taken for a tremor or a brush.
  var pressers = @keys_down
  pub live is_any_down = @pressers.size > 0

  fn is_down(side: Side) -> Bool { @pressers.any((_, pressed) => pressed == side) }

  pub fn down(presser: Presser, side: Side) {
    was_down = is_down(side)
    rest(presser, side)
    if was_down or @held is not none or settle.running { return }
    @held = side
    @is_spent = false
    time_hold()
  }

  // This keeps the button down, and starts no press.
  pub fn rest(presser: Presser, side: Side) { @pressers[presser] = side }

  pub fn up(presser: Presser) {
    side = release(presser) else return
    settle()
    if not @is_spent { on.press(side) }
  }

  pub fn cancel(presser: Presser) { _ = release(presser) }

  // Returns the button that she was holding, if this was the last presser on it.
  fn release(presser: Presser) -> Side? {
    side = try @pressers.swap_remove(presser)
    if @held != side or is_down(side) { return none }
    end_hold()
    side
  }

  // A press that's under way, or comes before she could have looked, was meant for the old buttons.
  pub fn ignore_early_press() {
    @is_spent = true
    settle()
  }

  pub fn end_hold() {
    time_hold.stop()
    @held = none
  }

  action time_hold() {
    restart if running

    seconds = pace.holding.seconds else return
    await sleep(1s * seconds)
    @is_spent = true
    on.hold()
  }

  action settle() {
    restart if running

    if pace.settling is not :off { await sleep(pace.settling.duration) }
  }

  // A key or a mouse that's let go in another window may never be reported.
  task release_on_blur {
    loop {
      await Window.wait_for(["blur"])
      for presser in @pressers.keys() {
        if presser is not :finger(_) { cancel(presser) }
      }
    }
  }
}
