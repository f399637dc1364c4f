test "names whose hashes collide are still told apart" {
  var register = Register.new([0; 16])
  expect register.add("a") is none
  register.hashes[0] = u32.wrap(siphash.siphash([0; 16], "móra"))
  register.grow()
  expect register.add("Móra") is none
  expect register.add("MÓRA") == 1
  expect register.names.of(0) == "a" and register.names.of(1) == "Móra"
}

test "a register finds what a plain search does" (salt: [u8; 16], numbers: List<u8>) {
  var register = Register.new(salt), seen = List<u8>()
  for number in numbers + numbers {
    expect register.add("#{number}") == seen.find(number)
    seen.push_unique(number)
  }
}

// These take no room when they're printed, or else look like a plain space.
const invisible = ["", "\u{ad}", "\u{200b}", "\u{200d}", "\u{2060}", "\u{fe0f}", "\u{feff}"]
const spaces = [" ", "\u{a0}", "\u{2009}", "\u{202f}"]

fn disguise(name: Str, picks: [u8; 8]) -> Text {
  var disguised = ""
  for at, c in unicode.nfd(name).char_list() {
    pick = Int(picks[at % picks.size])
    if c == ' ' { disguised.add(spaces[pick % spaces.size]) } else { disguised.push_char(c) }
    disguised.add(invisible[pick % invisible.size])
  }

  disguised
}

test "names are the same just when they read the same" (first: [u8; 8], second: [u8; 8]) {
  var register = Register.new([0; 16])
  distinct = ["Móra 7", "Mora 7", "Móra7", "Móra 71", "Móra-7"]
  for name in distinct { expect register.add(disguise(name, first)) is none }
  for id, name in distinct {
    expect register.add(name) == id and register.add(disguise(name, second)) == id
  }
}
