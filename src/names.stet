// The kinds of text that name things.

// A short code that an administrator chooses for an office or a zone, such as "OUN". It has only
// one spelling, so two codes that look alike are the same.
pub type Code = Text
  where 1 <= it.size <= 32 and it.bytes.all(byte => byte is 'A'..='Z' | '0'..='9' | '-'),
    "must be 1 to 32 capital letters, digits or hyphens"

pub type Name = Text
  where not it.is_blank() and it.char_count() <= 100, "must have 1 to 100 characters"
