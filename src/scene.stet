// All that a scene's file says.
import codec
import json { Json }
import sha256
import ./lamp { Lamp }
import ./part { Part }
import ./sensor { FrameNumber, Sensor }

pub type TimedSensor = Sensor where it.ends_in_time(), "the last frame must end by 100000000000 us"
pub type Parts = List<Part> where has_unique_numbers(it), "two parts have the same number"

// A part lies on top of those that are listed before it.
pub data Scene {
  sensor: TimedSensor,
  lamp: Lamp = Lamp { steady: 1 },
  background: u8 = 0,
  parts: Parts,
}

pub Scene is Json

// Stands for all of the scene but `frames`, on which no frame depends. It's saved, so a change to
// how a scene is encoded would stop earlier runs from being resumed.
pub fn Scene.fingerprint(self) -> Text {
  sensor = Sensor { ..@sensor, frames: 1 }
  codec.hex(sha256.sha256(json.encode(Scene { ..self, sensor })))
}

// The same scene, with this as its last frame. Returns none if that would end too late.
pub fn Scene.ending_with(self, frame: FrameNumber) -> Scene? {
  Scene { ..self, sensor: try TimedSensor.of(Sensor { ..@sensor, frames: frame + 1 }) }
}

fn has_unique_numbers(parts: [Part]) -> Bool {
  Set.of(parts.map(part => part.number)).size == parts.size
}
