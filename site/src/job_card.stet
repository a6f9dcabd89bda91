// What the customer wants, and what counts as done.
import ./session

pub view JobCard() {
  visit = session.current.visit

  <section class="job-card">
    <p class="complaint">"“{visit.complaint}”"</p>
    <p class="goal">
      "Get every room warm with the water at " <strong>"{visit.goal()}° or cooler"</strong>
      ". Change one thing at a time, and let it settle."
    </p>
  </section>
}
