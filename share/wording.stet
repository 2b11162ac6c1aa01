// What a fact sheet says.

pub table Topic | label: Str {
  technical     | "Technical"
  maintenance   | "Maintenance"
  records       | "Records"
  lease         | "Lease"
  commercial    | "Commercial"
}

pub type Title = Text
  where not it.is_blank() and it.char_count() <= 100, "Enter a title of up to 100 characters."

pub type Body = Text
  where not it.is_blank() and it.char_count() <= 4_000,
    "Enter the facts, in up to 4,000 characters."

pub data Wording { title: Title, topic: Topic = :technical, body: Body }
