// The sizes of radiator that a room can have. It gives the figures, and leaves the choice open.
import widgets/menus
import ../rules/catalog
import ../session/controls
import ../session/screen

pub view RadiatorMenu(index: Int) {
  visit = screen.job.visit
  (original, fitted) = (visit.original.rooms[index], visit.home.rooms[index].catalog_watts)
  facts = "The {original.name.lower_ascii()} loses {original.heat_loss} W. "
    + "Beside each size is the most that it can give with water at {visit.goal()}°. "
    + "It gives less in use, since its water cools on the way through."

  <div class="refit">
    <menus.Menu
      aria-label="Change radiator in the {original.name}"
      popup_label={facts}
      popup_class="sizes"
    >
      view label() { "Change radiator" }
      <p class="loss" aria-hidden="true">{facts}</p>
      for watts in catalog.on_offer(original) {
        <menus.RadioItem checked={watts == fitted} on.click={controls.fit_radiator(index, watts)}>
          <span class="size">
            if watts == original.catalog_watts { "{watts} W, the original" } else { "{watts} W" }
          </span>
          <span class="gives">
            "gives {original.with_radiator(watts).most_watts_at(visit.goal())} W"
          </span>
        </menus.RadioItem>
      }
    </menus.Menu>
    if visit.has_new_radiator(index) { <span class="fitted narrow-only">"New, {fitted} W"</span> }
  </div>
}
