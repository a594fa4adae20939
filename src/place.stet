// Where an item's bytes are in its record. Offsets count from 0. A table is described by its
// pattern and never spelled out, since it may repeat millions of times.

// A table: `count` repetitions of `stride` bytes, the first of which begins at `start`.
pub data Repeat { start: Int, stride: Int, count: Int }

pub fn Repeat.end(self) -> Int { @start + @stride * @count }

// `start` and `size` are those of the first repetition. `repeats` are the tables that it repeats
// with, outermost first.
pub data Place { start: Int = 0, size: Int = 0, repeats: List<Repeat> = [] }

pub fn Place.end(self) -> Int { @start + @size }
