// A setting between two buttons, each of which moves it by one whole step.
import icons { Icon }

pub view Stepper(
  down: Str,
  up: Str,
  is_lowest: Bool,
  is_highest: Bool,
  on.step: Int,
  children: view(),
) {
  <div class="stepper">
    <button class="plain" aria-label={down} disabled={is_lowest} on.click={on.step(-1)}>
      <Icon name={icons.minus}/>
    </button>
    <output>children()</output>
    <button class="plain" aria-label={up} disabled={is_highest} on.click={on.step(1)}>
      <Icon name={icons.plus}/>
    </button>
  </div>
}
