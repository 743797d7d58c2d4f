// Why a command wasn't carried out. A refused command changes nothing, and only its sender is told.
pub data Refusal { reason: Text }

pub fn refuse(reason: Str) -> Refusal { Refusal { reason } }
