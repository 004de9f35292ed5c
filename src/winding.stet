// How much thread to wind on each bobbin.
import math
import ./drawing { Spot }
import ./ground { Ground }
import ./measure
import ./strip { Strip }
import ./tracing { Tracing }

// A rule of thumb: half as much again for the crossings, and some to stay on the bobbin.
const take_up = 1.5
const spare_millimeters = 300.0

// For each thread.
pub fn centimeters(ground: Ground, strip: Strip, tracing: Tracing) -> List<Int> {
  var routes = List.filled(tracing.finish.size, List<Spot>())
  for done, threads in tracing.worked {
    pin = drawing.pin_spot(ground, strip, done)
    for thread in threads { routes[thread].push(pin) }
  }

  routes.map(pins => to_wind(way_through(pins)))
}

fn way_through(pins: [Spot]) -> F64 {
  math.exact_sum(List.filled_by(pins.size - 1, i => (pins[i + 1] - pins[i]).length()))
}

fn to_wind(way: F64) -> Int { measure.centimeters_up(take_up * way + spare_millimeters) }
