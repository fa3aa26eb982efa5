// What someone writes to the other office when they ask for something, or decline it.
pub type Reason = Text
  where not it.is_blank() and it.char_count() <= 300, "Give a reason, in up to 300 characters."
