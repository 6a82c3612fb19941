// Who did something, and when.
import ./words { Name, Prose }

// Signatures are numbered in the order that they were saved. That order is used in place of the
// time, because a clock can be set back.
pub data Signature { number: Int, by: Name, at: Moment }

pub fn Signature.text(self) -> Text { "by {@by} at {@at}" }

// A signed reason or explanation.
pub data Note { text: Prose, signed: Signature }

pub fn Note.line(self) -> Text { "{@signed.text()}: {@text}" }
