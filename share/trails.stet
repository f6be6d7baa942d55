// How many shifts a card's trail shows. The server sends no more, and the page has room for all.
pub const trail_length = 7
