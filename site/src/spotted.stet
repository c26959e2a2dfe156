// The single eggs that the farmer is looking at: the one under the pointer, and the one that's
// open.
pub var hovered: Int? = none
pub var opened: Int? = none

pub fn hover(id: Int?) { @hovered = id }

pub fn open(id: Int) { (@opened, @hovered) = (some(id), none) }

pub fn close() { @opened = none }
