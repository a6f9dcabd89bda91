// What this tab does when another one saves. The store calls these as soon as it finds out, whether
// the browser has told it or `store.catch_up` has looked.
import ./links
import ./questions
import ./screen
import ./store

// A question that's still open is withdrawn, since it was about the work as it stood. A link goes
// last, or this change of house would clear the words that say so.
pub fn follow_change() {
  questions.withdraw()
  screen.resume()
  links.withdraw()
}

// Time withdraws no question, and a step that was saved too late to count changes nothing.
pub fn follow_clock() {
  resumed = store.progress.job()
  if resumed != screen.job { screen.show(resumed) }
}
