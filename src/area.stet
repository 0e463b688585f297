// The parts of the country that restaurants are in.

// As it was typed. A blank one means none.
pub type Area = Text where it.size <= 200
