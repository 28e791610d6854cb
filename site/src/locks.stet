// The browser's locks, by which tabs take turns at storage and tell which of them are open.
import browser
import runs { Gate }

// Does some work while no other tab is doing any under this name, and returns its answer. That's
// none if storage is refused, and the work then doesn't begin.
pub fn alone<Answer: Owned>(name: Str, work: concurrent fn() -> Answer) -> ignorable Answer? {
  if not navigator.supports("locks") { return none }

  // The browser's callback can't give an answer, so it only holds the lock, and the work is done
  // beside it. Opening a gate does nothing unless it's being waited at, so each wait comes first.
  (held, done) = (Gate(), Gate())
  (answer, _) = await all(
    () => {
      await held.wait()
      given = await work()
      done.open()
      given
    },
    () => await navigator.locks.request(name, _ => {
      _ = await all(() => await done.wait(), () => held.open())
    }),
  ) catch _ {
    return none
  }

  answer
}

// If the browser won't say, it's safer to take the lock as held.
pub fn is_held(name: Str) -> Bool {
  known = await navigator.locks.query() catch _ { return true }
  known.held?.any(lock => lock.name == name) == true
}
