// The sets of characters that several stages look for.

pub const digits = ascii_set("0123456789")
pub const hex_digits = ascii_set("0123456789abcdefABCDEF")
