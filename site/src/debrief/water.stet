// The lowest water temperature that the trainee's valves allow, beside a novice's and an expert's.
import ../rules/electricity
import ../rules/house { House }
import ../rules/job { Job }
import ../rules/valve { Notch }

pub view LowestWater(job: Job) {
  home = job.visit.home
  lowest = home.lowest_water(job.settings.notches)

  <section class="lowest">
    <div>
      <h3>"Lowest water your valves allow"</h3>
      if lowest is some(water) {
        <p class="figure">"{water}°"</p>
      } else {
        <p class="figure">"None"</p>
      }
      if job.settings.notches.has(valve.closed) {
        <p class="note muted">"A radiator is shut off."</p>
      } else {
        if lowest is none {
          <p class="note muted">"Even {house.hottest_water}° leaves a room cold."</p>
        }
        if home.rooms.any(room => room.is_undersized()) {
          <p class="note muted">"Undersized radiators aren't counted."</p>
        }
      }
    </div>
    <dl class="comparison">
      <Bar
        label="All valves wide open"
        home={home}
        notches={List.filled(home.rooms.size, Notch(valve.wide_open))}
      />
      <Bar
        label="Your valves"
        home={home}
        notches={job.settings.notches}
        is_own={true}
        holds_back={not job.held_back_rooms().is_empty()}
      />
      <Bar label="An expert's valves" home={home} notches={job.visit.expert.notches}/>
    </dl>
  </section>
}

view Bar(
  label: Str,
  home: House,
  notches: [Notch],
  is_own: Bool = false,
  holds_back: Bool = false,
) {
  flow = home.flow(notches)

  <div class="entry" class.own={is_own}>
    <dt>{label}</dt>
    if home.lowest_water(notches) is some(water) {
      <dd>
        <span class="bar" style.width="{100 * water / house.hottest_water}%">"{water}°"</span>
      </dd>
      <dd class="use">
        "{electricity.kilowatt_hours_a_day(home, flow, water).to_fixed(1)} kWh a day"
        if holds_back { <span class="caveat">" with a room held back"</span> }
      </dd>
    } else {
      <dd><span class="bar" style.width="100%">"over {house.hottest_water}°"</span></dd>
    }
  </div>
}
