// The heat pump's dial and the clock.
import ./rules/house
import ./session/clock
import ./session/controls
import ./session/screen
import ./stepper { Stepper }
import ./wording

pub view Toolbar() {
  <div class="toolbar">
    <WaterDial/>
    <ClockFace/>
    <WaitButtons/>
    <button class="primary" on.click={controls.hand_over()}>"Hand over"</button>
  </div>
}

view WaterDial() {
  water = screen.settings.water

  <div class="dial">
    <span class="caption">"Heat pump water"</span>
    <Stepper
      down="Cooler water"
      up="Hotter water"
      is_lowest={water == house.coolest_water}
      is_highest={water == house.hottest_water}
      on.step={controls.turn_water(value)}
    >
      <span class="water">"{water}°"</span>
    </Stepper>
  </div>
}

view ClockFace() {
  is_settled = screen.job.is_settled()

  <div class="clock">
    <span class="caption">"Time on site"</span>
    <div class="face">
      <span class="elapsed">{wording.time(screen.job.minute())}</span>
      <span
        role="status"
        class="settling badge"
        class.success={is_settled}
        class.warning={not is_settled}
      >
        if is_settled { "Settled" } else { "Not settled" }
      </span>
    </div>
  </div>
}

view WaitButtons() {
  <div role="group" aria-labelledby="wait-caption">
    <span class="caption" id="wait-caption">"Let time pass"</span>
    <div class="face">
      <button on.click={clock.wait_minutes(15)}>"15 min"</button>
      <button on.click={clock.wait_minutes(60)}>"1 hour"</button>
      <button disabled={screen.job.is_settled()} on.click={clock.wait_until_settled()}>
        "Until settled"
      </button>
    </div>
  </div>
}
