// What a bidder can ask.

pub type QuestionText = Text
  where not it.is_blank() and it.char_count() <= 1_000,
    "Enter a question of up to 1,000 characters."

// For each firm and plane, whatever becomes of them.
pub const max_questions = 100
