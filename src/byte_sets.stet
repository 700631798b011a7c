// The kinds of byte that DELTA's syntax tells apart.
pub const blanks = ascii_set_where(c => c.is_space())
pub const capitals = ascii_set_where(c => c is 'A'..='Z')
pub const digits = ascii_set("0123456789")
