// Why an item is split.
import json { Json }
import ./design { Mate, Misfit, Name }

// An item is split because it would break an assembly, holds another item that others mustn't get,
// drops or loosens one of its saved mates, or has a heading that asks for another name.
pub type Cause = breaks(assembly: Name, misfit: Misfit) | holds(Name) | loosens(Mate) | asked(Name)
pub Cause is Json

pub type Splits = Map<Name, Cause>
