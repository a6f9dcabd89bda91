// What it takes to run the heat pump.
import ./house { House, Water }
import ./network { Flow }
import ./room { outdoors }

// A good air-source heat pump reaches about this fraction of the ideal efficiency.
const fraction_of_ideal = 0.45
const freezing_kelvin = 273.15

pub fn kilowatt_hours_a_day(home: House, flow: Flow, water: Water) -> F64 {
  var watts = 0.0
  for index, heated in home.rooms {
    watts += heated.watts_lost(home.settled_air(index, flow, water))
  }

  watts / heat_per_electricity(water) * 24.0 / 1000.0
}

fn heat_per_electricity(water: Water) -> F64 {
  fraction_of_ideal * (F64(water) + freezing_kelvin) / (F64(water) - outdoors)
}

// By hand, 0.45 × 313.15 / 43 is 3.277.
expect heat_per_electricity(40).is_near(3.277, 0.001)
