// What the customer wants, and what counts as done.
import ./copier { Copier }
import ./rules/call_out
import ./rules/judging/sizing
import ./session/links
import ./session/questions
import ./session/screen
import ./session/store
import ./survey { Survey }

type Copying = untried | copied | refused(link: Text)

pub view JobCard() {
  var shows_survey = false

  visit = screen.job.visit

  <section class="job-card">
    if store.house_number is some(number) { <CallOutHeading key={number} number={number}/> }
    <p class="complaint">"“{visit.complaint}”"</p>
    <p class="goal">
      "Leave every radiator on. Warm every room whose radiator is big enough, with water at "
      <strong>"{visit.goal()}° or cooler"</strong>
      ". For a star, let each change settle before you make the next, "
      "and give any undersized radiator its fair share of water."
    </p>
    <p class="refitting">
      "Replacing a radiator that was big enough costs the star. For two stars, earn the star and "
      "replace any undersized one. The new one has to meet the goal, and be no more than "
      "{sizing.forgiven_watts} W over the smallest that could."
    </p>
    <div class="row">
      <button class="small" on.click={@shows_survey = true}>"Survey"</button>
      <button class="small" disabled={not store.has_begun} on.click={questions.start_over()}>
        "Start over"
      </button>
      if store.address == :call_out {
        <button class="small" on.click={questions.take_new_house()}>"New house"</button>
      }
    </div>
  </section>
  if @shows_survey {
    <Survey visit={visit} on.close={@shows_survey = false}/>
  }
}

// Its key is the number, so what it says of one house's link doesn't stay for the next.
view CallOutHeading(number: call_out.Number) {
  var copying = Copying.untried

  action copy_link() {
    skip if running

    link = links.link_to(number)
    @copying = :untried
    @copying = if await Copier.write(link) is :copied { :copied } else { :refused(link) }
  }

  <header>
    <h2>"Call-out {number}"</h2>
    <button class="small" on.click={copy_link()}>"Copy link"</button>
    <p class="copying" role="status">
      match @copying {
        :untried => {}
        :copied => "Link copied."
        :refused(link) => <span class="uncopied">{link}</span>
      }
    </p>
  </header>
}
