// What a designer asks to save, before anything is split.
import ./design { Design, Name }
import ./trial { BadStructure, Edits, Trial }
import ./vault { Vault }

pub data Request {
  vault: read Vault,
  edits: read Edits,
  // The name that each heading with `as` asks for.
  asked: read Map<Name, Name>,
  // The trial of the designer's own items, with all of the edits.
  own: Trial,
}

// The designer's own items are those in `listed`, and everything inside them.
pub fn Request.new(vault: Vault, edits: Edits, asked: Map<Name, Name>, listed: [Name]) -> Request {
  Request { vault, edits, asked, own: trial.run(vault, edits, listed) }
}

// Returns an item's design as the designer has drawn it, or as it's saved if they haven't.
pub fn Request.design_of(self, item: Name) -> read Design fails BadStructure {
  trial.design_of(@vault, @edits, item)
}

// Returns `held`, and all of the designer's items that have one of those inside them.
pub fn Request.with_holders(self, held: [Name]) -> Set<Name> {
  var items = Set.of(held)
  for item in @own.changed {
    if @design_of(item).items().any(used => items.has(used)) { items.add(item) }
  }

  items
}
