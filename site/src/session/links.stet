// Writes a call-out's link, and follows the one that the page was opened by.
import browser
import router
import ../rules/call_out
import ../rules/link
import ./questions
import ./store

// How far the page's link has got. It's `done` if there was none, or there's no more to say of it.
type Stage = done | following(call_out.Number) | withdrawn(call_out.Number) | bad

var stage = Stage.done

// Why the link didn't open a call-out.
pub live failure: Text? = match @stage {
  :done | :following(_) => none
  :withdrawn(number) => "Call-out {number} wasn't opened, because something changed in another tab. Open its link again."
  :bad => "There's no call-out with that number. They run from 1 to {call_out.last_number}."
}

pub fn link_to(number: call_out.Number) -> Text {
  link.to_call_out("{window.origin}{page_path()}", number)
}

// Gives up a link that's still being followed, and its question with it. That's no failure if its
// call-out is open anyway.
pub fn withdraw() {
  if @stage is :following(number) {
    @stage = if store.house_number == number { :done } else { :withdrawn(number) }
  }
}

pub fn forget_failure() {
  if @stage is :withdrawn(_) | :bad { @stage = :done }
}

// The link is taken out of the address first, so that a reload doesn't follow it again.
task read_address {
  named = router.query(link.parameter) else return
  router.replace(page_path())
  @stage = if link.number_in(named) is some(number) { :following(number) } else { :bad }
}

task follow {
  run while @stage is :following(number)

  await questions.open_linked_call_out(number)

  // If the save was refused, the link has been withdrawn by now.
  if @stage is :following(_) { @stage = :done }
}

// The page's own address on its site, with no query or fragment.
fn page_path() -> Href { Href.on_this_site(window.location.pathname) else "/" }
