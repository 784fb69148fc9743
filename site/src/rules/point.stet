// The rules work in whole numbers, so that no verdict depends on a rounding error.
import json { Json }

// The side of one cell of the grid. Its halves and thirds, where turns can be, are whole too.
pub const cell = 3600

// A place or a step, measured along the grid's two axes.
pub data Point { x: Int = 0, y: Int = 0 }
pub Point is Json

pub const origin = Point {}

pub fn point(x: Int, y: Int) -> Point { Point { x, y } }

pub fn Point.plus(self, other: Point) -> Point { point(@x + other.x, @y + other.y) }
pub fn Point.minus(self, other: Point) -> Point { point(@x - other.x, @y - other.y) }
pub fn Point.times(self, factor: Int) -> Point { point(@x * factor, @y * factor) }

// The signed area between two steps, which is zero if they lie along one line.
pub fn Point.cross(self, other: Point) -> Int { @x * other.y - @y * other.x }
