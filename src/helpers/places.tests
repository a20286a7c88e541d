// Draws places at random, for every test that needs one.
import random { Rng }
import ../model { Place }
import ../wind { Position }

// A box of latitudes and longitudes, in degrees.
pub data Region { south: F64, west: F64, height: F64, width: F64 }

// The places within `degrees` of `middle`, in latitude and in longitude.
pub fn Region.around(middle: Place, degrees: F64) -> Region {
  Region {
    south: middle.latitude - degrees,
    west: middle.longitude - degrees,
    height: 2.0 * degrees,
    width: 2.0 * degrees,
  }
}

// A place that falls beyond the ranges that the files allow is moved to their edge.
pub fn Region.draw_place(self, edit rng: Rng) -> Place {
  Place {
    latitude: (@south + @height * rng.float()).clamp(-90.0, 90.0),
    longitude: (@west + @width * rng.float()).clamp(-180.0, 360.0),
  }
}

pub fn Region.draw_position(self, edit rng: Rng) -> Position { position_of(@draw_place(edit rng)) }

pub fn position_of(place: Place) -> Position { Position.at(place.latitude, place.longitude) }
