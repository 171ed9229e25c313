// Decides what each split item is saved as. Unless the designer has named it, that's an item of its
// family that has the same design, if there is one, and otherwise a new item.
import ./design { Design, Name }
import ./request { Request }
import ./trial { Edits }
import ./vault { Vault }

// Each split item has a new name. Those in `reusing` take an item that's there without them.
pub data Naming { new_names: Map<Name, Name> = Map(), reusing: Set<Name> = Set() }

pub fn Naming.reused(self) -> Set<Name> { Set.of(@reusing.map(item => copy @new_names[item])) }

// Designs are compared with their members' new names, but a split only needs a name of its own if
// no relative has its design. So each has a provisional name until that's known.
pub fn name_splits(request: Request, splits: Set<Name>) -> Naming {
  if splits.is_empty() { return Naming {} }

  Request { vault, edits, asked, .. } = request
  taken = Set.of(vault.taken_names() + edits.keys() + asked.values())
  provisional = made_up_names(splits.keys().filter(item => not asked.has(item)), copy taken)
  var naming = Naming.starting_with(request, provisional)
  naming.reuse_twins(request, splits, provisional)
  naming.settle_names(provisional, taken)
  naming
}

fn Naming.starting_with(request: Request, provisional: Map<Name, Name>) -> Naming {
  var naming = Naming { new_names: provisional }
  for item, name in request.asked {
    naming.new_names[item] = name
    if request.vault.latest.has(name) { naming.reusing.add(item) }
  }

  naming
}

// Has each split with a provisional name reuse the first relative that will have its design.
fn Naming.reuse_twins(
  edit self,
  request: Request,
  splits: Set<Name>,
  provisional: Map<Name, Name>,
) {
  var families = Families(request, splits)
  for level in levels(request) {
    for item in level.filter(item => not provisional.has(item) and not @reusing.has(item)) {
      design = request.design_of(item).renamed(@new_names)
      families.add(item, @new_names.get(item) else item, design)
    }

    for item in level.filter(item => provisional.has(item)) {
      design = request.design_of(item).renamed(@new_names)
      if families.first_with(item, design) is some(twin) {
        @new_names[item] = twin
        @reusing.add(item)
      } else {
        families.add(item, @new_names[item], design)
      }
    }
  }
}

// Makes the names up again for just the splits that still need one, so that no number is skipped.
fn Naming.settle_names(edit self, provisional: Map<Name, Name>, take taken: Set<Name>) {
  made_up = made_up_names(provisional.keys().filter(item => not @reusing.has(item)), taken)
  in_place_of = Map.of_pairs(made_up.map((item, name) => (copy provisional[item], copy name)))
  for _, edit name in @new_names { name = in_place_of.get(name) else continue }
}

// Groups the designer's changed items by how deep they go, with parts first. Items that come out
// alike are equally deep, so by then the members of both have their new names.
fn levels(request: Request) -> List<List<Name>> {
  var depths = Map<Name, Int>()
  for item, _ in request.own.offered {
    depths[item] = request.design_of(item).items().map(used => depths[used] + 1).max() else 0
  }

  by_depth = request.own.changed.sorted().group_by(item => depths[item])
  by_depth.keys().sorted().map(depth => copy by_depth[depth])
}

fn made_up_names(items: [Name], take taken: Set<Name>) -> Map<Name, Name> {
  var new_names = Map<Name, Name>()
  for item in items.sorted() {
    new_names[item] = new_name(item, name => taken.has(name))
    taken.add(new_names[item])
  }

  new_names
}

// Returns the first free name of link-alt1, link-alt2 and so on, for link or any of those.
fn new_name(item: Name, is_taken: fn(Name) -> Bool) -> Name {
  stem = stem_of(item)
  var number = 0
  loop {
    number += 1
    suffix = "-alt{number}"
    name: Name = "{stem.first_bytes(design.max_name_size - suffix.size)}{suffix}"
    if not is_taken(name) { return name }
  }
}

fn stem_of(item: Str) -> Str {
  (stem, some(suffix)) = item.cut_last('-') else return item
  if suffix.strip_prefix("alt")?.parse_digits(10) is none { item } else { stem }
}

expect new_name("LK-100", _ => false) == "LK-100-alt1"
expect new_name("link-alt1", name => name is "link-alt1" | "link-alt2") == "link-alt3"
expect new_name("a".repeat(200), _ => false) == "a".repeat(195) + "-alt1"

// The designs that some families will have once the save is done.
data Families { vault: read Vault, by_founder: Map<Name, List<Relative>> }
data Relative { name: Name, design: Design }

// The families of the splits, with just those items so far whose designs the save leaves alone.
fn Families.new(request: Request, splits: Set<Name>) -> Families {
  vault = request.vault
  by_founder = Map.of(splits.keys(), item => (vault.founder(item), List<Relative>()))
  var families = Families { vault, by_founder }
  changed = Set.of(request.own.changed)
  for item, _ in vault.latest {
    if splits.has(item) or not changed.has(item) {
      families.add(item, item, trial.design_of(vault, Edits(), item))
    }
  }

  families
}

// Adds `name` to the family of `item`, if that's one of these.
fn Families.add(edit self, item: Name, name: Name, design: Design) {
  edit family = @by_founder.get(@vault.founder(item)) else return
  family.push(Relative { name, design })
}

fn Families.first_with(self, item: Name, design: Design) -> Name? {
  alike = @by_founder[@vault.founder(item)].filter(relative => relative.design == design)
  alike.map(relative => copy relative.name).min()
}
