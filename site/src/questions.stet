// What the page asks before a person's own work is lost.
import router
import widgets/dialog
import ./autosave
import ./session
import ./workshop { Input }

live own_work = session.readout.own_work

// Returns false if the person would rather go on with their own.
pub fn replace_lamp(take input: Input) -> Bool {
  is_agreed = @own_work is none
    or await dialog.confirm(
      "Replace your lamp?",
      detail: "You've changed it. Undo can bring it back for twenty steps, but not once you reload or leave the page.",
      accept: "Replace it",
      decline: "Keep mine",
      is_destructive: true,
    )
  if is_agreed { session.send(input) }
  is_agreed
}

task guard_own_work {
  run while @own_work is not none and @own_work != autosave.saved_recipe

  await router.ask_before_leaving("Leave your lamp? It isn't saved.")
}
