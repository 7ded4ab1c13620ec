// What someone can say to a message of hers.
pub table Acknowledgment | label: Str {
  seen                   | "Seen"
  on_my_way              | "On my way"
}
