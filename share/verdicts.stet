// What a teacher can rule on a word. Each way of refusing one tells its finders why.
pub table Verdict | label: Str {
  accepted        | "Accepted"
  no_rhyme        | "Doesn't rhyme"
  off_theme       | "Off theme"
  not_a_word      | "Not a word"
}
