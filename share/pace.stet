// How her buttons behave.
import json { Json }
import ./route { Side }

// For this long after a press, another is taken for a tremor and ignored.
pub table Settling | label: Str                | duration: Duration {
  off              | "Count every press"       | 0s
  short            | "For a third of a second" | 333ms
  medium           | "For 1 second"            | 1s
  long             | "For 2 seconds"           | 2s
}

// How long she has to change her mind before a reply goes by itself.
pub table Sending | label: Str                    | seconds: Int? {
  quick           | "After 3 seconds"             | 3
  steady          | "After 8 seconds"             | 8
  slow            | "After 20 seconds"            | 20
  by_press        | "Only when I press “Send it”" | none
}

// How long she holds a button down to undo a press.
pub table Holding | label: Str                            | seconds: Int? {
  short           | "For 2 seconds"                       | 2
  medium          | "For 3 seconds"                       | 3
  long            | "For 6 seconds"                       | 6
  off             | "Never. A long press is just a press" | none
}

pub data Pace {
  easier: Side = :left,
  settling: Settling = :short,
  sending: Sending = :steady,
  holding: Holding = :medium,
}

// The whole record is hers to see and set.
pub Pace is Json
