// The fleeces' names, kept end to end since there are many and they're short.
import siphash
import unicode

pub type Names { text: Text = "", ends: List<Size> = [] }
  claim (@ends.last() else 0) == @text.size and every end in @ends { end <= @text.size }

pub spec fn Names.all(self) -> [List<u8>] {
  opaque

  claim result.size == @ends.size and every id, name in result { name == @bytes_of(id) }

  range_list(0, @ends.size).map(id => @bytes_of(id))
}

spec fn Names.bytes_of(self, id: Int) -> [u8] {
  (start, end) = (@ends.get(id - 1) else 0, @ends.get(id) else 0)
  if start <= end <= @text.size { @text.bytes[start..end] } else { [] }
}

pub fn Names.new() -> Names { Names {} }

pub fn Names.push(edit self, name: Str) {
  claim @all() == (old self).all() + [name.bytes]

  @text.add(name)
  @ends.push(@text.size)
}

pub fn Names.size(self) -> Size { @ends.size }

pub fn Names.of(self, id: Size) -> Str {
  claim @all().get(id) == result.bytes

  start = if id == 0 { 0 } else { @ends[id - 1] }
  @text[start..@ends[id]]
}

// Two names are the same if their keys are. A pasted name may have characters that a reader of the
// report couldn't see, or spaces of another kind.
pub fn key_of(name: Str) -> Text {
  if name.is_ascii() { return unicode.name_key(name) }

  var visible = ""
  for c in name.chars {
    if not unicode.is_default_ignorable(c) {
      visible.push_char(if c.is_space() { ' ' } else { c })
    }
  }

  unicode.name_key(visible)
}

// Refuses a name that's in use. It's a hash table with linear probing, which holds only ids and so
// takes a fraction of a Map's memory. Nobody knows the salt, so a file can't be made to collide.
pub type Register {
  salt: [u8; 16],
  pub readonly names: Names = Names {},
  hashes: List<u32> = [],
  slots: List<u32> = [vacant],  // At least half are vacant, and their number is a power of two.
}

// A Map can't have more entries than this either.
const vacant = u32.max_value()

pub fn Register.new(salt: [u8; 16]) -> Register { Register { salt } }

pub fn Register.reserve(edit self, names: Size) {
  claim @names.all() == (old @names).all()

  usual_bytes = 16
  @names.text.reserve(usual_bytes * names)
  @names.ends.reserve(names)
  @hashes.reserve(names)
  @slots.reserve(2 * names)
}

// Adds the name, or else returns the id of the earlier one that's the same.
pub fn Register.add(edit self, name: Str) -> Size? {
  claim @names.all()
    == if result is none { (old @names).all() + [name.bytes] } else { (old @names).all() }

  key = key_of(name)
  hash = u32.wrap(siphash.siphash(@salt, key))
  if 2 * (@hashes.size + 1) > @slots.size { @grow() }

  slot = find_slot(@slots, hash, id => @hashes[id] == hash and key_of(@names.of(id)) == key)
  if @slots[slot] != vacant { return @slots[slot] }

  @slots[slot] = u32(@hashes.size)
  @hashes.push(hash)
  @names.push(name)
  none
}

fn Register.grow(edit self) {
  @slots.fill(vacant)
  @slots.grow_by(@slots.size, vacant)
  for id, hash in @hashes { @slots[find_slot(@slots, hash, _ => false)] = u32(id) }
}

// The slot with a matching id, or else the vacant one where it would go.
fn find_slot(slots: [u32], hash: u32, is_match: fn(Size) -> Bool) -> Size {
  var slot = Int(hash) & (slots.size - 1)
  while slots[slot] != vacant and not is_match(slots[slot]) { slot = (slot + 1) & (slots.size - 1) }
  slot
}

pub fn Register.into_names(take self) -> Names { @names }
