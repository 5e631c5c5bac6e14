// The units that everything is converted to. They're exact, so a balance of zero is really zero.

pub type Kg = Decimal(3)
pub type Money = Decimal(2)

// What a supervisor calls a season, a food, a measure or an animal. A gap's id joins names with
// colons, so a name can't have one.
pub type Name = Text where is_name(it), "must have 1 to 60 characters, and no colon"

fn is_name(text: Str) -> Bool {
  not text.is_blank() and text.char_count() <= 60 and not text.has(':')
}
