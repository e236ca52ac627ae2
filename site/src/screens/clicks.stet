// The first half of a double click can bring another button under the pointer. So a button that
// can't be taken back ignores the second half.
pub fn is_deliberate(click: PointerEvent) -> Bool { click.click_count <= 1 }
