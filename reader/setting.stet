// What's known of a group before its contents are read.
import ./go { MapStyle }
import ./tokens { Bracket }

pub type Separator = comma | semicolon | newline | space

pub data Setting {
  // This is none for bare pairs, such as a=1 b=2, which are read as a group too.
  bracket: Bracket?,
  // This is empty if the group has no name.
  name: Str,
  go_map: MapStyle? = none,
  is_cut: Bool,
  // The separator of the nearest group around this one that showed which it uses.
  habit: Separator?,
}

pub fn Setting.bare() -> Setting {
  Setting { bracket: none, name: "", is_cut: false, habit: none }
}

pub fn Setting.is_bare(self) -> Bool { @bracket is none }

// A logfmt line may have free text in it, and so may angle brackets, as in <User Ann Lee id=7>.
pub fn Setting.has_free_text(self) -> Bool { @bracket is none | some(:angle) }

pub fn Setting.is_named(self) -> Bool { not @name.is_empty() }

// An unnamed […] or (…) is a list, unless it has good evidence of keys.
pub fn Setting.is_plain_list(self) -> Bool {
  not @is_named() and @bracket is some(:square | :round)
}
