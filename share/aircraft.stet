// What describes a plane that's for sale. A form shows the message that follows each `where`.

pub type Registration = Text
  where not it.is_blank() and it.char_count() <= 12, "Enter a registration, such as EI-GXA."

pub type Model = Text
  where not it.is_blank() and it.char_count() <= 60, "Enter a model of up to 60 characters."

pub type SerialNumber = Text
  where not it.is_blank() and it.char_count() <= 20, "Enter a serial number of up to 20 characters."

pub type YearBuilt = Int where 1930 <= it <= 2100, "Enter a year, such as 2014."

// Every bidder for a plane sees all of this. Anything else is told in a sheet.
pub data Aircraft {
  registration: Registration,
  model: Model,
  serial_number: SerialNumber,
  year_built: YearBuilt,
}

pub fn Aircraft.summary(self) -> Text { "{@model} · MSN {@serial_number} · built {@year_built}" }

// How long bidders have to have had the same sheets before bidding can close.
pub type MinimumDays = Int where 1 <= it <= 90, "Choose from 1 to 90 days."
