// The cells of a card. Column 0 is on the left, and row 0 is at the top.

pub const columns = 38
pub const rows = 18

pub type Column = Int where 0 <= it < columns
pub type Row = Int where 0 <= it < rows

pub data Cell { x: Column, y: Row }
