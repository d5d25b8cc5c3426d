// A command that isn't carried out. The player is sent "Sorry, " and then `reason`.
pub data Refusal { reason: Text }

pub fn because(take reason: Text) -> Refusal { Refusal { reason } }
