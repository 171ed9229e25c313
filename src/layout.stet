// The files of a vault. Its folder has:
//   head           how many records there are, and the checksum of the last
//   changes/N      the Nth *record*, which says what one save, release or removal did
//   items/NAME@N   one revision
//
// The head is the only file that's ever replaced. It *vouches* for the last record by having its
// checksum, and each record vouches for the one before it and for the revisions that it added. So
// no file can be swapped for its namesake in another copy of the vault. Earlier builds vouched for
// nothing, and their files have none there.
import json { Json }
import ./design { Id, Name }
import ./plan { Outcome, Step }
import ./sealed

pub const head_path = "head"
pub fn item_path(id: Id) -> Text { "items/{id}" }
pub fn record_path(number: Int) -> Text { "changes/{number}" }

pub proof fn item_paths_differ(a: Id, b: Id) {
  claim if item_path(a) == item_path(b) { a == b }
}

pub data Head { record_count: Size, last: Text? = none }

pub Head is Json {
  is_saved = true
  record_count as "change_count"
}

// The first record's `previous` is empty.
pub data Record { number: Size, event: Event, previous: Text? = none }
pub Record is Json { is_saved = true }

pub type Event = saved(Save) | released(Release) | removed(Name)

pub data Release is Json { label: Name, id: Id }

// `work_digest` identifies the work file, so that saving it twice doesn't split its parts twice.
pub data Save is Json { work_digest: Text, items: List<SavedItem> }
pub data SavedItem is Json { id: Id, outcome: Outcome, checksum: Text? = none }

// Returns the revision that this one takes the place of, unless its item was added.
pub fn SavedItem.previous(self) -> Id? {
  match @outcome {
    :added => none
    :revised | :updated => Id { ..@id, number: @id.number - 1 }
    :split(from, _) | :reused(from, _) => from
  }
}

pub fn Save.new(work_digest: Str, steps: [Step]) -> Save {
  Save {
    work_digest,
    items: steps.map(step => SavedItem {
      id: step.revision.id,
      outcome: step.outcome,
      checksum: if step.outcome.is_reuse() { none } else { checksum_of(step.revision) },
    }),
  }
}

pub fn checksum_of<T: Json>(value: T) -> Text { sealed.checksum(sealed.encode(value)) }

// Returns the name of the new or reused item for each one that was split.
pub fn Save.new_names(self) -> Map<Name, Name> {
  var new_names = Map<Name, Name>()
  for item in @items {
    if item.outcome.split_from() is some(from) { new_names[from.item] = item.id.item }
  }

  new_names
}
