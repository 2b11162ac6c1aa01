// What a bidder is called.

pub type FirmName = Text
  where not it.is_blank() and it.char_count() <= 80, "Enter a name of up to 80 characters."

pub type ShortName = Text
  where not it.is_blank() and it.char_count() <= 20, "Enter a short name of up to 20 characters."

// The short name is the one that the team uses, such as "Halcyon" for Halcyon Aviation Capital.
pub data Firm { name: FirmName, short_name: ShortName }
