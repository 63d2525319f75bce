// Values that the tests share.
import ./plane { Metres, Point }

pub fn at(x: Metres, y: Metres) -> Point { Point { x, y } }

pub fn square(x: Metres, y: Metres, side: Metres) -> List<Point> {
  [at(x, y), at(x + side, y), at(x + side, y + side), at(x, y + side)]
}
