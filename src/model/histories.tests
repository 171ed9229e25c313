// Checks random histories of saves and removals.
import random { Rng }
import ../design { Name }
import ../helpers { padded }
import ../saver
import ../vault { Vault }
import ./checks {
  Ending, OldCopy, check_old_copy, check_old_file, check_removal, check_repeat, check_save,
  is_fresh, new_names_in, store_of,
}
import ./flat_range { range_in }
import ./generators { random_family_work, random_range, random_work }
import ./work { WorkFile }

// Each designer keeps a work file until it's their turn to save, and then checks out another. So
// with several designers, most files are older than somebody's save.
fn check_history(
  seed: u64,
  designers: Size,
  turns: Size = 8,
  draw: fn(edit Rng, Vault) -> WorkFile,
  removes: Bool = false,
) -> List<Ending> {
  var rng = random.new(seed), store = store_of(random_range(edit rng))
  var desks = List.filled_by(designers, _ => draw(edit rng, store.vault)), old_files = List<Text>()
  List.filled_by(turns, turn => {
    edit work = desks[rng.below(designers)]
    work.text = padded(work.text, turn)
    ending = check_save(edit store, work)
    if removes and store.vault.latest.size > 3 {
      // Items that were split off are the likeliest to be wanted again.
      split_off = store.vault.latest.keys().filter(item => store.vault.origins.has(item))
      items = if split_off.size > 2 { split_off } else { store.vault.latest.keys() }
      check_removal(edit store, items[rng.below(items.size)])
      if ending is :split | :reused { old_files.push(work.text) }
      for text in old_files { check_old_file(store, text) }
    }

    work = draw(edit rng, store.vault)
    ending
  })
}

test "random saves keep the rules" (seed: u64) {
  _ = check_history(seed, designers: 1, draw: random_work)
}

test "random saves from older checkouts keep the rules" (seed: u64) {
  _ = check_history(seed, designers: each(2, 3), draw: random_work)
}

test "random saves that ask for names and copy designs keep the rules" (seed: u64) {
  _ = check_history(seed, designers: each(1, 2), turns: 16, draw: random_family_work)
}

test "random saves between removals keep the rules" (seed: u64) {
  _ = check_history(seed, designers: each(1, 2), turns: 16, draw: random_family_work, removes: true)
}

test "histories that once failed keep the rules" {
  _ = check_history(
    each(82_812, 272_838, 523_524),
    designers: 1,
    turns: 16,
    draw: random_family_work,
  )
}

fn endings_with(designers: Size) -> List<Ending> {
  List
    .filled_by(300, seed => check_history(u64(seed), designers, draw: random_work))
    .flat_map(ends => copy ends)
}

test "random saves end in each way often" {
  set_time_limit(120s)
  endings = endings_with(designers: 1)
  expect [Ending.misfit, :revised, :split].all(
    ending => endings.count(seen => seen == ending) >= 300
  )
}

test "random saves from older checkouts end in each way often" {
  set_time_limit(120s)
  endings = endings_with(designers: 2)
  expect [Ending.conflict, :misfit, :unchanged, :revised, :split].all(
    ending => endings.count(seen => seen == ending) >= 100
  )
}

test "random saves that ask for names and copy designs end in each way often" {
  set_time_limit(120s)
  endings = List
    .filled_by(200, seed => {
      check_history(u64(seed), designers: 1, turns: 16, draw: random_family_work)
    })
    .flat_map(ends => copy ends)
  expect Ending.all.all(ending => endings.count(seen => seen == ending) >= 100)
}

test "random saves between removals end in each way often" {
  set_time_limit(120s)
  endings = List
    .filled_by(200, seed => {
      check_history(u64(seed), designers: 1, turns: 16, draw: random_family_work, removes: true)
    })
    .flat_map(ends => copy ends)
  expect Ending.all.all(ending => endings.count(seen => seen == ending) >= 30)
}

test "an old copy never loses an edit, whatever has been saved or removed since" {
  set_time_limit(120s)
  var refused = 0, accepted = 0
  for seed in 0..120 {
    var rng = random.new(u64(seed)), store = store_of(random_range(edit rng))
    var copies = List<OldCopy>()
    for turn in 0..10 {
      var work = random_family_work(edit rng, store.vault)
      work.text = padded(work.text, turn)

      // A colleague may have saved one of the same edits first.
      if rng.choice(work.listed) is some(item) and rng.chance(0.3) and work.base.has(item) {
        number = store.vault.latest[Name.of(item) else panic("it's saved")]
        _ = saver.save(edit store, work.drawn[item].written("{item}@{number}")) catch _ { continue }
      }

      before = range_in(store.vault)
      saved = saver.save(edit store, work.text) catch _ { continue }
      if saved.status is :saved {
        after = range_in(store.vault)
        copies.push(OldCopy { work, new_names: new_names_in(saved), before, after })
      }

      if rng.chance(0.3) {
        items = store.vault.latest.keys()
        check_removal(edit store, items[rng.below(items.size)])
      }

      for old_copy in copies {
        if check_old_copy(store, old_copy) { refused += 1 } else { accepted += 1 }
      }
    }
  }

  expect refused >= 300 and accepted >= 300
}

test "edits that are made again are judged by the range as it is now" {
  set_time_limit(120s)
  var repeats = 0
  for seed in 0..400 {
    var rng = random.new(u64(seed)), store = store_of(random_range(edit rng))
    work = random_work(edit rng, store.vault)
    if check_save(edit store, work) is not :split { continue }
    for turn in 1..=8 {
      if not is_fresh(store.vault, work) { break }
      check_repeat(store, work)
      repeats += 1

      var next = random_work(edit rng, store.vault)
      next.text = padded(next.text, turn)
      _ = check_save(edit store, next)
    }
  }

  expect repeats >= 100
}
