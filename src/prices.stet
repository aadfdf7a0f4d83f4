// What a unit costs each month.

pub type Cents = Int where 0 <= it <= 100_000_000
