// Values that the tests share.
import ./plane { Metres, Point }

pub fn at(x: Metres, y: Metres) -> Point { Point { x, y } }
