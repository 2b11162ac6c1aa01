// What a bidder can ask, and what it's told if there's to be no answer.

pub type QuestionText = Text
  where not it.is_blank() and it.char_count() <= 1_000,
    "Enter a question of up to 1,000 characters."

// For each firm and plane, whatever becomes of them.
pub const max_questions = 100

// They're fixed, since a lead's own words would be a private reply.
pub table Reason | label: Str {
  not_known      | "The seller doesn't have this information"
  not_disclosed  | "The seller won't answer this"
}
