// The places where a singer can hang, where the slate draws each of them, and which are in earshot
// of each other.

// Columns are counted from the left of the hall.
pub const last_column = 11
pub type Column = Int where 0 <= it <= last_column

// A pitch is a line or a space of the treble stave, from middle C up to the A above it.
pub const top_pitch = 12
pub type Pitch = Int where 0 <= it <= top_pitch

// Everything above the stave's top line is in the rafters.
pub const rafters_pitch = 11

// These are in the units of the slate's drawing.
pub const column_width = 80
pub const step_height = 40
pub const earshot = 172

pub data Spot { column: Column, pitch: Pitch }

pub fn x_of(column: Column) -> Int { 150 + column * column_width }
pub fn y_of(pitch: Pitch) -> Int { 550 - pitch * step_height }

pub fn Spot.x(self) -> Int { x_of(@column) }
pub fn Spot.y(self) -> Int { y_of(@pitch) }

// A whisper carries three steps up or down to the next column, and one step to the column beyond.
pub fn Spot.is_near(self, other: Spot) -> Bool {
  steps = (@pitch - other.pitch).abs()
  match (@column - other.column).abs() {
    0 => steps <= 4
    1 => steps <= 3
    2 => steps <= 1
    else => false
  }
}
