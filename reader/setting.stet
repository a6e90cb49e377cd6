// What's known of a group before its contents are read.
import ./go { MapStyle }
import ./tokens { Bracket }

pub type Separator = comma | semicolon | newline | space

pub data Setting {
  bracket: Bracket,
  // This is empty if the group has no name.
  name: Str,
  go_map: MapStyle? = none,
  is_cut: Bool,
  // The separator of the nearest group around this one that showed which it uses.
  habit: Separator?,
  // Pairs with no brackets around them are read as a group too.
  is_bare: Bool = false,
}

pub fn Setting.is_named(self) -> Bool { not @name.is_empty() }

// An unnamed […] or (…) is a list, unless it has good evidence of keys.
pub fn Setting.is_plain_list(self) -> Bool { not @is_named() and @bracket is :square | :round }
