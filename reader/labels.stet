// What a caller can learn about a node.

pub type Kind =
  | record  // A named group of fields or arguments, such as Order(id=7) or <User 0x1f>.
  | list    // A list, a tuple or a set, which may have a name.
  | map
  | string  // A quoted string.
  | text    // An unquoted value that's no other scalar.
  | number
  | boolean
  | null
  | omitted   // A mark for something that was left out, such as "... 97 more items".
  | circular  // A mark for an object that's printed elsewhere, such as [Circular *1].
  | raw       // Text that couldn't be read as a value.
  | mixed     // Values and raw text side by side, as in a log line.

pub fn Kind.is_collection(self) -> Bool { self is :record | :list | :map }

// Whether a closing quote or bracket shows that it's all there.
internal fn Kind.has_own_ending(self) -> Bool { self is :string or @is_collection() }

// Why a node is incomplete.
pub type Loss =
  | cut_off   // Its end is missing, or may be.
  | abridged  // The printer left part of it out, and marked the place.

// What a piece of the text is to the node that it belongs to.
pub type Role =
  | value  // All of a scalar or a raw node.
  | name
  | bracket
  | separator
  | whitespace

// A choice that the text didn't settle.
pub type Guess =
  | separator_in_value  // A comma or another separator was kept in this unquoted value.
  | value_end  // The next entry may be more of this value, or its quotes may pair up otherwise.
  | separator  // This collection's separator is in doubt, so it may have fewer entries.
  | omission  // What was taken for a mark of omission, such as [Object], may be a value.
  | closing_bracket  // A stray bracket follows, so this collection may have ended too early.
