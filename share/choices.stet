// The choices in a fix's form that someone else's change can rule out.
import calls { CallError }

pub type FixChoice = cause | owner

// A choice that's ruled out drops off the form's list, which would clear a message at its field. So
// this is shown at the form's end, and its code says which field it's about.
pub fn FixChoice.refusal(self, message: Str) -> CallError {
  calls.invalid(message).with_code(@name)
}
