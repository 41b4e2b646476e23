// Points and lines on the floor plan, in whole centimeters.
import json { Json }

// A hall is at most 100 m across.
pub type Coordinate = Int where 0 <= it <= 10_000

pub data Point is Json { x: Coordinate, y: Coordinate }

pub data Segment { from: Point, to: Point }
