// Sizes and positions on the screen.

// The largest render target that graphics cards have.
pub const max_side = 32_768

// A width or a height, in pixels.
pub type Side = Int where 1 <= it <= max_side

// A column or a row, or the end of a range of them.
pub type Coordinate = i32 where 0 <= it <= max_side

// The pixels in columns `left..right` of rows `top..bottom`.
pub data Rectangle { left: Coordinate, top: Coordinate, right: Coordinate, bottom: Coordinate }
