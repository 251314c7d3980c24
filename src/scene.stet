// All that a scene's file says.
import json { Json }
import ./lamp { Lamp }
import ./part { Part }
import ./sensor { Sensor }

pub type TimedSensor = Sensor where it.ends_in_time(), "the last frame must end by 100000000000 us"
pub type Parts = List<Part> where has_unique_numbers(it), "two parts have the same number"

// A part lies on top of those that are listed before it.
pub data Scene {
  sensor: TimedSensor,
  lamp: Lamp = Lamp { steady: 1 },
  background: u8 = 0,
  parts: Parts,
}

pub Scene is Json

fn has_unique_numbers(parts: [Part]) -> Bool {
  Set.of(parts.map(part => part.number)).size == parts.size
}
