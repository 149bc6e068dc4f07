// Whether the firing plan is open, and which of its rockets is being pointed at.

pub var is_open = false

// Rockets are numbered from 1, in the order that they go up.
pub var picked: Int? = none

pub fn open() { (@is_open, @picked) = (true, none) }
pub fn close() { @is_open = false }
pub fn pick(number: Int?) { @picked = number }
