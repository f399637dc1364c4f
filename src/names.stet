// The fleeces' names, kept end to end since there are many and they're short.
import siphash
import unicode

pub type Names { text: Text = "", ends: List<Size> = [] }

pub fn Names.new() -> Names { Names {} }

pub fn Names.push(edit self, name: Str) {
  @text.add(name)
  @ends.push(@text.size)
}

pub fn Names.of(self, id: Size) -> Str {
  start = if id == 0 { 0 } else { @ends[id - 1] }
  @text[start..@ends[id]]
}

// Refuses a name that's in use. It holds only a hash of each, and one that's taken by another name
// moves on to the next number. Nobody knows the salt, so a file can't be made to collide.
pub type Register { salt: [u8; 16], names: Names = Names {}, id_by_hash: Map<u32, u32> = Map() }

pub fn Register.new(salt: [u8; 16]) -> Register { Register { salt } }

// Adds the name, or else returns the id of the earlier one that's the same.
pub fn Register.add(edit self, name: Str) -> Size? {
  key = unicode.name_key(name)
  var hash = u32.wrap(siphash.siphash(@salt, key))
  while @id_by_hash.get(hash) is some(earlier) {
    if unicode.name_key(@names.of(earlier)) == key { return earlier }
    hash +%= 1
  }

  @id_by_hash[hash] = u32(@names.ends.size)  // A Map never has 2^32 entries.
  @names.push(name)
  none
}

pub fn Register.into_names(take self) -> Names { @names }

test "names whose hashes collide are still told apart" {
  var register = Register.new([0; 16])
  expect register.add("a") is none
  register.id_by_hash[u32.wrap(siphash.siphash([0; 16], "móra"))] = 0
  expect register.add("Móra") is none
  expect register.add("MÓRA") == 1 and register.add("A") == 0
  expect register.names.of(0) == "a" and register.names.of(1) == "Móra"
}
