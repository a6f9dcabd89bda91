// What the customer wants, and what counts as done.
import ./rules/sizing
import ./session
import ./survey { Survey }

pub view JobCard() {
  var shows_survey = false

  visit = session.current.visit

  <section class="job-card">
    if session.house_number is some(number) { <h2>"Call-out {number}"</h2> }
    <p class="complaint">"“{visit.complaint}”"</p>
    <p class="goal">
      "Leave every radiator on. Warm every room whose radiator is big enough, with water at "
      <strong>"{visit.goal()}° or cooler"</strong>
      ". For a star, let each change settle before you make the next, "
      "and give any undersized radiator its fair share of water."
    </p>
    <p class="refitting">
      "Replacing a radiator that was big enough costs the star. For two stars, earn the star and "
      "replace any undersized one. The new one has to meet the goal, and be no more than "
      "{sizing.forgiven_watts} W over the smallest that could."
    </p>
    <div class="row">
      <button class="small" on.click={@shows_survey = true}>"Survey"</button>
      <button class="small" disabled={not session.has_begun} on.click={session.start_over()}>
        "Start over"
      </button>
      if session.address == :call_out {
        <button class="small" on.click={session.take_next_call_out()}>"New house"</button>
      }
    </div>
  </section>
  if @shows_survey {
    <Survey visit={visit} on.close={@shows_survey = false}/>
  }
}
