// Compares winds with the exact formula, which the model works out in double precision.
import ./model { Place, Point, peak_wind }

// What NOTES.md allows, in km/h, besides the half that rounding takes.
fn limit(_site: Place, point: Point) -> F64 { if point.radius >= 5.0 { 0.004 } else { 1.5 } }

pub fn expect_within_limit(found: Int, site: Place, point: Point) {
  expect (F64(found) - peak_wind(site, [point])).abs() <= 0.5 + limit(site, point)
}
