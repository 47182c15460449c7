// The names that a log may use for its columns and events.
import unicode

// In both tables, `spellings` has the accepted names as `name_key` gives them.
pub table Event | title: Str    | spellings: Str {
  charge        | "charge"      | "charge"
  dry_end       | "dry end"     | "dryend drye yellow"
  first_crack   | "first crack" | "firstcrack firstcrackstart 1stcrack fc fcs fcstart"
  drop          | "drop"        | "drop"
}

pub table Column | spellings: Str {
  time           | "time times timesec timeseconds timemmss seconds"
  temperature    | "temperature temp beantemperature beantemp bt"
  event          | "event events"
}

// People type the letter º for a degree sign, and the symbol ∆ for the letter delta.
fn counts_in_name(c: Char) -> Bool {
  c == '∆' or (c != 'º' and (unicode.is_letter(c) or unicode.is_digit(c)))
}

// Ignores case, spaces and punctuation, so that "First Crack" and "first_crack" are one name.
pub fn name_key(name: Str) -> Text {
  var key = ""
  for c in name.chars {
    if counts_in_name(c) { key.push_char(c.lower_ascii()) }
  }

  key
}

pub fn Column.is_named(self, heading: Str) -> Bool {
  key = name_key(heading)
  has_unit = self is :temperature and (key.ends_with("c") or key.ends_with("f"))
  @spellings.words().has(key.first_bytes(if has_unit { key.size - 1 } else { key.size }))
}
