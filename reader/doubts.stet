// Ranks the reasons for a guess. A node may have several, and shows only the strongest, so the
// order in which they're found doesn't matter.
import ./labels { Guess }

// The strongest is first. Each has the guess that a caller sees, and an example.
pub table Doubt      | guess: Guess {
  left_out_object    | :omission            // { owner: [User] }
  kept_comma         | :separator_in_value  // U(name=Smith, John)
  key_at_cut         | :value_end           // {a: 1⏎ b: 'x'⏎ 'c'
  go_key_in_value    | :separator_in_value  // {msg:failed at db:5432, id:7}
  go_empty_value     | :value_end           // {name: id:7 n:2}
  fragment_follows   | :value_end           // U(name=Smith, Jo
  kept_separator     | :separator_in_value  // {a = x; y; b = 2}
  later_quote        | :value_end           // T(msg='no', he said, twice')
  doubtful_mark      | :omission            // [1, 5 more]
  stray_bracket      | :closing_bracket     // Task(note=1) call Bo)
  doubtful_quote     | :value_end           // 'O'Brien'
  pair_in_value      | :separator_in_value  // user=ann id=7, took=3
  doubtful_separator | :separator           // [New York], or {x, a=1}
  separator_at_limit | :value_end           // T(to=Smith,
}

pub fn stronger(known: Doubt?, found: Doubt) -> Doubt {
  if known is some(doubt) and Int(doubt) < Int(found) { doubt } else { found }
}
