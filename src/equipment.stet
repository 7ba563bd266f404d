// What the lab owns. A form shows the message that follows each `where`.

pub type Tag = Text
  where 1 <= it.size <= 16 and it.bytes.all(c => c is 'A'..='Z' | 'a'..='z' | '0'..='9' | '-'),
    "Enter an asset tag of up to 16 letters, digits and hyphens, such as LT-101."

pub type Version = Text
  where not it.is_blank() and it.char_count() <= 24, "Enter a version of up to 24 characters."

// `version` is the one that a keeper last saw on it.
pub data Device { key tag: Tag, version: Version }
