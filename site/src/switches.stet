// Turns the ups and downs of keys, switches and fingers into presses that she meant.
import ../../share/pace { Pace }
import ../../share/route { Side }

// Switch boxes usually send Space and Enter, or 1 and 2.
const left_keys: List<Text> = ["ArrowLeft", " ", "1"]
const right_keys: List<Text> = ["ArrowRight", "Enter", "2"]
pub const switch_keys = left_keys + right_keys

pub fn side_for_key(key: Str) -> Side? {
  if left_keys.has(key) { :left } else if right_keys.has(key) { :right } else { none }
}

// A press counts when she lets go, unless she has held it for long enough to mean "back".
pub helper switches(pace: Pace, on.press: Side, on.hold) {
  pub var held: Side? = none
  var is_spent = false

  // Unlike `held`, this includes a button that's taken for a tremor or a brush.
  var touched = Set<Side>()
  pub live is_any_down = not @touched.is_empty()

  pub fn down(side: Side) {
    _ = @touched.add(side)
    if @held is not none or settle.running { return }
    @held = side
    @is_spent = false
    time_hold()
  }

  pub fn up(side: Side) {
    _ = @touched.swap_remove(side)
    if @held != side { return }
    end_hold()
    settle()
    if not @is_spent { on.press(side) }
  }

  pub fn cancel() {
    @touched = Set()
    end_hold()
  }

  // A press that's under way, or comes before she could have looked, was meant for the old buttons.
  pub fn ignore_early_press() {
    @is_spent = true
    settle()
  }

  fn end_hold() {
    time_hold.stop()
    @held = none
  }

  action time_hold() {
    restart if running

    seconds = pace.holding.seconds else return
    await sleep(1s * seconds)
    @is_spent = true
    on.hold()
  }

  action settle() {
    restart if running

    if pace.settling is not :off { await sleep(pace.settling.duration) }
  }

  // A key that's let go in another window is never reported.
  task release_on_blur {
    loop {
      await Window.wait_for(["blur"])
      cancel()
    }
  }
}
