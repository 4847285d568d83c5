// The numbers in the room's rules. The server holds people to them, and the page explains them.

pub const place_count = 7
pub const max_protected = 2

// How long a thread has to have been silent before it may be closed.
pub const quiet_time = 48h

// How long a post's author has to mend it. After that, a closing note can rely on what it says.
pub const editing_time = 15m
