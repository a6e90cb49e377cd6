// Rules 6 and 7: neither color nor another event changes what a search finds.
import random
import ./helpers/found { describe_match, everything }
import ./helpers/noise { noise }
import ./helpers/texts { in_strings, uncolored }

fn with_some_color(text: Str, edit rng: random.Rng) -> Text {
  text.char_list().map(it => if rng.below(4) == 0 { "␛[1m{it}" } else { "{it}" }).join("")
}

test "what comes before an event, and color, change nothing that's found in it" (seed: u64) {
  var rng = random.new(seed)
  for _ in 0..20 {
    before = noise(edit rng) + "\n"
    event = "INFO " + noise(edit rng) + in_strings(noise(edit rng), rng.below(3))
    lines = before.count("\n")
    expected = everything(event).map(it => describe_match(it, lines))
    colored = with_some_color(event, edit rng)
    found = everything(before + colored).filter(it => it.line > lines)
    expect found.map(it => describe_match(it)) == expected
  }
}

test "color changes nothing that's found within a limit" (seed: u64) {
  var rng = random.new(seed)
  for _ in 0..50 {
    event = uncolored("INFO " + noise(edit rng) + in_strings(noise(edit rng), rng.below(2)))
    colored = with_some_color(event, edit rng)
    limit = rng.below(event.size)
    expect everything(colored, limit).map(it => describe_match(it))
      == everything(event, limit).map(it => describe_match(it))
  }
}
