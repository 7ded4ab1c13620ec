// How long an asker can wait. After that their question leaves her inbox, so that she doesn't spend
// presses on yesterday's dinner.
pub table Patience | label: Str   | duration: Duration {
  hour             | "An hour"    | 1h
  four_hours       | "Four hours" | 4h
  day              | "A day"      | 24h
  week             | "A week"     | 168h
}
