// Reading an outline from a request.
import error
import ./geometry { Point, Polygon }

pub fn read(drawn: [Point]) -> Polygon {
  error.check_field(
    "outline",
    Polygon.from_points(drawn),
    "must go once around a convex shape with 3 to 64 corners",
  )
}
