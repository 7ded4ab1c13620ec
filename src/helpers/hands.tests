// The fingers and keys that can be on her two buttons.
import test_tabs { BrowserTab, css }
import ../../share/route { Side }

pub table Hand | side: Side | key: Str? {
  left_finger  | :left      | none
  left_thumb   | :left      | none
  right_finger | :right     | none
  right_thumb  | :right     | none
  space        | :left      | "space"
  one          | :left      | "1"
  enter        | :right     | "enter"
  two          | :right     | "2"
}

pub fn Hand.land(self, tab: BrowserTab) {
  if @key is some(key) {
    tab.key_down(key)
  } else {
    tab.finger_down(css(".big.{@side.name}"), 60.0 * F64(Int(self) + 1), 80.0, Int(self) + 1)
  }
}

pub fn Hand.lift(self, tab: BrowserTab) {
  if @key is some(key) { tab.key_up(key) } else { tab.finger_up(Int(self) + 1) }
}
