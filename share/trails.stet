// How many shifts a card's trail shows. The server sends no more, and the page leaves room for
// them.
pub const trail_length = 7
