// The numbers in the room's rules. The server holds people to them, and the page explains them.

pub const place_count = 7
