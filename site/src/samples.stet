// Sketches to start from.

pub const granholmen: Str = embed "../samples/granholmen.txt"
pub const the_pass: Str = embed "../samples/the-pass.txt"
pub const napkin: Str = embed "../samples/napkin.txt"

pub fn open_sea() -> Text { "{"~".repeat(44)}\n".repeat(26) }
