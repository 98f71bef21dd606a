// What the log is made of. A form shows the message that follows each `where`.

// ## Causes

pub type CauseId = Int

pub type CauseName = Text
  where not it.is_blank() and it.char_count() <= 60, "Enter a name of up to 60 characters."

pub type Guidance = Text where it.char_count() <= 300, "Keep this to 300 characters."

// `guidance` tells an engineer when to pick this cause.
pub data CauseWording { name: CauseName, guidance: Guidance = "" }

pub data Cause { wording: CauseWording, is_retired: Bool = false }
