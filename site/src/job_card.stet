// What the customer wants, and what counts as done.
import widgets/dialog
import ./session

pub view JobCard() {
  visit = session.current.visit

  <section class="job-card">
    <p class="complaint">"“{visit.complaint}”"</p>
    <p class="goal">
      "Get every room warm with the water at " <strong>"{visit.goal()}° or cooler"</strong>
      ". For a star, let each change settle before you make the next."
    </p>
    <div class="row">
      <button
        class="small"
        disabled={not session.has_begun}
        on.click={if await may_discard() { session.start_over() }}
      >
        "Start over"
      </button>
      if session.address == :call_out {
        <button class="small" on.click={if await may_discard() { session.take_next_call_out() }}>
          "New house"
        </button>
      }
    </div>
  </section>
}

fn may_discard() -> Bool {
  if not session.has_begun { return true }
  await dialog.confirm("Discard your work on this house?", accept: "Discard", is_destructive: true)
}
