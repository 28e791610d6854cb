// The shelf in storage, which all tabs share. Each lamp is one file, so it's replaced all at once.
import browser
import page
import storage
import worker
import ./drawing/portrait { Portrait }
import ./files
import ./lamp_file
import ./layout { shelf_folder }
import ./locks
import ./shelving { Entry, Name, new_label, placing_of }
import ./workshop { Snapshot }

pub type Look = unchecked | unreadable | sound(Frozen<Portrait>)

// `file` is the lamp's own, which can't be found if its label is damaged.
pub data Kept { entry: Entry, file: File?, look: Look = :unchecked }

// The newest is first. It's none if storage is refused.
fn list() -> List<Kept>? {
  var all = List<Kept>()
  for (id, stored) in try await Storage.files(shelf_folder) {
    (label, file) = await layout.read_shelved(stored) catch _ {
      all.push(Kept { entry: Entry { id, label: none }, file: none })
      continue
    }

    all.push(Kept { entry: Entry { id, label }, file })
  }

  all.sorted_by(kept => kept.entry.age())
}

fn entries() -> List<Entry>? { (try await list()).map(kept => kept.entry) }

pub fn offered_name() -> Text { shelving.offered_name(await entries() else []) }

// ## Changing it

pub type KeepResult = done | taken(Entry) | full | failed

// The shelf is looked at afresh, while no other tab can change it.
pub fn keep(name: Name, lamp: Frozen<Snapshot>, agreed: Entry?) -> KeepResult {
  answer = await locks.alone(layout.shelf_lock, () => await keep_in_turn(name, lamp.value, agreed))
  @changes += 1
  answer else :failed
}

fn keep_in_turn(name: Name, lamp: Snapshot, agreed: Entry?) -> KeepResult {
  shelf = await entries() else return :failed
  id: Text = match placing_of(name, shelf, agreed) {
    :add => "{shelf_folder}{page.uuid()}"
    :replace(lost) => lost.id
    :ask_about(rival) => return :taken(rival)
    :refuse => return :full
  }

  if await files.store(id, layout.shelved_head(new_label(name, shelf)), lamp) {
    :done
  } else {
    :failed
  }
}

// Returns false if storage is refused.
pub fn remove(entry: Entry) -> Bool {
  is_gone = await locks.alone(layout.shelf_lock, () => await remove_in_turn(entry))
  @changes += 1
  is_gone else false
}

// If another tab has put a lamp in this one's place meanwhile, that stays.
fn remove_in_turn(entry: Entry) -> Bool {
  shelf = await entries() else return false
  not shelf.has(entry) or await Storage.set_file(entry.id, none)
}

// ## Showing it

pub type Listing = loading | refused | lamps(List<Kept>)

pub var listing = Listing.loading

var changes = 0

// The lamps whose looks are known to be right.
var checked: List<Entry> = []

live other_tabs = storage.watch(shelf_folder, on.outside_change: check_all_again())

pub fn check_all_again() {
  @checked = []
  @changes += 1
}

// Keeps the listing up to date for as long as it's drawn.
pub view Follow() {
  task read_shelf {
    restart on @changes

    await read_again()
  }
}

// The names come at once. A lamp looks as it did until it has been checked again.
fn read_again() {
  var all = await list() else {
    @listing = :refused
    return
  }

  if @listing is :lamps(shown) {
    for edit kept in all {
      kept.look = shown.first_where(it => it.entry == kept.entry)?.look else :unchecked
    }
  }

  @listing = :lamps(copy all)
  for index in 0..all.size {
    if all[index].look is not :unchecked and @checked.has(all[index].entry) { continue }

    all[index].look = await check(all[index].file)
    @checked.push(all[index].entry)
    @listing = :lamps(copy all)
  }
}

// Checking twelve lamps takes long enough to make the running one stutter, so a worker does it.
fn check(file: File?) -> Look {
  contents = await files.contents(file else return :unreadable) catch _ { return :unreadable }
  await worker.run(() => look_of(contents)) else look_of(contents)
}

fn look_of(contents: [u8]) -> Look {
  kept = lamp_file.load(contents) catch _ { return :unreadable }
  :sound(Frozen.of(Portrait(kept.lamp)))
}
