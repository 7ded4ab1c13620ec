// She can't scroll, so long text is shrunk until it fits.
import unicode

// About how many lowercase letters would take as much room.
pub fn room_for(text: Str) -> Int { text.chars.list().sum(tenths_for).ceil_div(10) }

fn tenths_for(c: Char) -> Int {
  if unicode.char_width(c) > 1 { 25 } else if unicode.is_upper(c) { 15 } else { 10 }
}

// The percentage of full size at which text that needs this much room fits in a space. Both are
// counted in letters.
pub fn text_scale(needed: Int, space: Int) -> Int {
  (100.0 * (F64(space) / F64(max(needed, 1))).sqrt()).to_int_clamped(1, 100)
}

expect room_for("tea") == 3 and room_for("TEA") == 5 and room_for("🍕🍝") == 5
expect text_scale(50, 100) == 100 and text_scale(400, 100) == 50
