// The dialogs in which a person keeps a lamp, and brings one back from the shelf or a file.
import browser
import icons { Icon }
import uploads
import widgets/dialog
import widgets/toasts
import ./drawing/portrait
import ./files
import ./questions
import ./session
import ./shelf { Kept }
import ./shelving { Entry, longest_name, most_lamps }
import ./workshop { Recipe }

// The name that has been offered, while the dialog for Keep is open.
var offer: Text? = none
var problem = ""
var is_shelf_open = false

pub action ask_for_name() {
  skip if running

  @offer = await shelf.offered_name()
  @problem = ""
}

pub fn open_shelf() { @is_shelf_open = true }

pub view Dialogs() {
  if @offer is some(offered) { <KeepDialog offered={offered}/> }
  if @is_shelf_open { <ShelfDialog/> }
}

action keep(typed: Text) {
  skip if running

  chosen_name = shelving.name_from(typed) else {
    @problem = "A name needs 1 to {longest_name} characters, and not only spaces."
    return
  }

  @problem = ""
  snapshot = await session.copy_of_lamp()
  var agreed: Entry? = none
  loop {
    match await shelf.keep(chosen_name, snapshot, agreed) {
      :done => break
      :taken(rival) => {
        is_agreed = await dialog.confirm(
          "Replace “{title_of(rival)}”?",
          detail: "The shelf has a lamp of that name, which can't be brought back.",
          accept: "Replace that lamp",
          is_destructive: true,
        )
        if not is_agreed { return }
        agreed = rival
      }
      :full => {
        @problem = "The shelf is full. Remove one of its {most_lamps} lamps, or give the name of one to replace it."
        return
      }
      :failed => {
        toasts.show("The lamp couldn't be kept, since storage is full or refused.", kind: :error)
        return
      }
    }
  }

  session.send(:keep(Recipe(snapshot.lamp)))
  toasts.show("“{chosen_name}” is on the shelf.", kind: :success)
  @offer = none
}

view KeepDialog(offered: Str) {
  var typed: Text = offered

  <dialog.Dialog class="keep" aria-labelledby="keep-title" on.close={@offer = none}>
    <h2 id="keep-title">"Keep this lamp"</h2>
    <form on.submit={keep(@typed)}>
      <label>
        "Name"
        <input autofocus autocomplete="off" value={edit @typed} on.mount={element.select()}/>
      </label>
      if @problem != "" { <p class="danger" role="alert">{@problem}</p> }
      <footer>
        <button type="button" on.click={@offer = none}>"Cancel"</button>
        <button class="primary" aria-busy={keep.running}>"Put it on the shelf"</button>
      </footer>
    </form>
  </dialog.Dialog>
}

fn title_of(entry: Entry) -> Text { entry.label?.name else "Nameless lamp" }

// A lamp that will be refused isn't asked about.
action open(file: File, title: Text) {
  skip if running

  opened = await files.unpack(file) catch flaw {
    toasts.show("“{title}” couldn't be opened. {flaw.text}", kind: :error, duration: 10s)

    // If it came from the shelf, it has been damaged since it was listed.
    shelf.check_all_again()
    return
  }

  if await questions.replace_lamp(:open(opened)) { @is_shelf_open = false }
}

action download() {
  skip if running

  snapshot = await session.copy_of_lamp()
  Files.download(await files.pack(snapshot.value, "My lamp.waxlamp"))
}

action remove(entry: Entry) {
  overlap if running

  is_agreed = await dialog.confirm(
    "Remove “{title_of(entry)}”?",
    detail: "It can't be put back on the shelf by Undo.",
    accept: "Remove it",
    is_destructive: true,
  )
  if is_agreed and not await shelf.remove(entry) {
    toasts.show("The lamp couldn't be removed, since storage is refused.", kind: :error)
  }
}

view ShelfDialog() {
  <dialog.Dialog class="shelf" aria-labelledby="shelf-title" on.close={@is_shelf_open = false}>
    <shelf.Follow/>
    <portrait.Paints/>
    <header>
      <h2 id="shelf-title">"The shelf"</h2>
      if shelf.listing is :lamps(all) { <p>"{all.size} of {most_lamps}"</p> }
      <button class="ghost icon" aria-label="Close" on.click={@is_shelf_open = false}>
        <Icon name={icons.x}/>
      </button>
    </header>
    <div class="cabinet" tabindex="-1">
      match shelf.listing {
        :loading => {}
        :refused => <p role="alert">"The shelf can't be read, since storage is refused."</p>
        :lamps([]) => <p>
          "Nothing is here yet. Press Keep to put a copy of your lamp on the shelf."
        </p>
        :lamps(all) => <ul>
          for kept in all key kept.entry.id { <KeptLamp kept={kept}/> }
        </ul>
      }
    </div>
    <footer>
      <button on.click={download()}><Icon name={icons.download}/>"Download your lamp"</button>
      <uploads.FileButton
        multiple={false}
        on.files={for file in value { open(file, Files.name(file)) }}
      >
        <Icon name={icons.folder_open}/>"Open a file"
      </uploads.FileButton>
    </footer>
  </dialog.Dialog>
}

view KeptLamp(kept: Kept) {
  title = title_of(kept.entry)

  <li>
    if kept.file is some(file) and kept.look is not :unreadable {
      <button class="plain stand" on.click={open(file, title)}>
        if kept.look is :sound(seen) { <portrait.Picture of={seen.value}/> }
        <span class="name">{title}</span>
      </button>
    } else {
      <div class="stand">
        <span class="unreadable"><Icon name={icons.triangle_alert}/>"Unreadable"</span>
        <span class="name">{title}</span>
      </div>
    }
    <button class="ghost icon remove" aria-label="Remove {title}" on.click={remove(kept.entry)}>
      <Icon name={icons.trash_2}/>
    </button>
  </li>
}
