// A designer's work file in the slow model, and what a vault knows of families.
import ../vault { Vault }
import ./flat_range { Range }

// `base` is the whole range at the checkout, `drawn` is that with the designer's edits, and
// `listed` is what the file has of it. `asked` has the names that its headings ask for.
pub data WorkFile {
  base: Range,
  drawn: Range,
  listed: List<Text>,
  text: Text,
  asked: Map<Text, Text> = Map(),
}

// Returns the latest range with the designer's edits in it, or none if a colleague is in the way.
pub fn WorkFile.merged_into(self, latest: Range) -> Range? {
  var merged = copy latest
  for item in @listed {
    (base, mine, theirs) = (@base.get(item), @drawn[item], latest.get(item))
    if theirs == base {
      merged[item] = mine
    } else if theirs != mine {
      if base != mine or @asked.has(item) { return none }
      if Set.of(mine.members()) != Set.of(latest[item].members()) { return none }
    }
  }

  merged
}

// Returns the items in its headings and its `use` lines.
pub fn WorkFile.names(self) -> List<Text> {
  @listed + @asked.values() + @listed.flat_map(item => @drawn[item].members())
}

// Returns an item and all that are joined to it by splits, in the order of their names. Removed
// items still join the others, but are left out.
pub fn family(vault: Vault, item: Text) -> List<Text> {
  var found: List<Text> = [item]
  for _ in 0..vault.origins.size {
    for name, origin in vault.origins {
      ends: List<Text> = [name, origin.from.item]
      if ends.any(end => found.has(end)) {
        for end in ends { found.push_unique(end) }
      }
    }
  }

  found.filter(name => name == item or not was_removed(vault, name)).sorted()
}

pub fn was_removed(vault: Vault, item: Text) -> Bool { vault.removed.any(name => name == item) }
