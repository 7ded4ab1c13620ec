// Turns the ups and downs of keys, switches and fingers into presses that she meant.
import ../../share/pace { Pace }
import ../../share/route { Side }
import ./inbox_flow { inbox_flow }
import ./keys

pub type Pointer = finger(Int) | mouse

pub fn Pointer.of(event: PointerEvent) -> Pointer {
  if event.touch or event.pen { :finger(event.id) } else { :mouse }
}

// A button is down from when the first key or pointer lands on it until the last one lifts. That
// counts as a press, unless she has held it for long enough to mean "back".
pub helper switches(pace: Pace, flow: inbox_flow) {
  pub var held: Side? = none
  var is_spent = false  // Letting go of `held` is no press.
  var pointers = Map<Pointer, Side>()

  // Unlike `held`, this includes a button that's taken for a tremor or a brush.
  pub live is_any_down = @pointers.size > 0 or not keys.sides_down.is_empty()

  fn count_on(side: Side) -> Int {
    @pointers.count((_, it) => it == side) + keys.sides_down.count(it => it == side)
  }

  live _keys = keys.inbox_keys(
    on.land: if flow.has_buttons and count_on(value) == 1 { begin(value) },
    on.lift: finish(),
    on.blur: cancel(:mouse),  // Like a key, it may be let go in another window.
    on.escape: flow.back(),
  )

  pub fn pointer_down(pointer: Pointer, side: Side) {
    if count_on(side) == 0 { begin(side) }
    @pointers[pointer] = side
  }

  pub fn pointer_up(pointer: Pointer) {
    _ = @pointers.swap_remove(pointer)
    finish()
  }

  pub fn cancel(pointer: Pointer) {
    _ = @pointers.swap_remove(pointer)
    _ = release()
  }

  // Assistive software can click with no key and no pointer.
  pub fn click(side: Side) {
    if count_on(side) == 0 { begin(side) }
    finish()
  }

  fn begin(side: Side) {
    if @held is not none or settle.running { return }
    @held = side
    @is_spent = false
    time_hold()
  }

  fn finish() {
    side = release() else return
    settle()
    if not @is_spent { flow.press(side) }
  }

  // Returns the button that she was holding, if nothing is on it any more.
  fn release() -> Side? {
    side = try @held
    if count_on(side) > 0 { return none }
    end_hold()
    side
  }

  fn end_hold() {
    time_hold.stop()
    @held = none
  }

  task drop_press_on_lost_button {
    run while not flow.has_buttons

    end_hold()
  }

  // A press that's under way, or comes before she could have looked, was meant for the old buttons.
  task ignore_early_press {
    restart on flow.stage, flow.place.presses, flow.has_buttons

    @is_spent = true
    settle()
  }

  action time_hold() {
    restart if running

    seconds = pace.holding.seconds else return
    await sleep(1s * seconds)
    @is_spent = true
    flow.back()
  }

  action settle() {
    restart if running

    if pace.settling is not :off { await sleep(pace.settling.duration) }
  }
}
