test "names whose hashes collide are still told apart" {
  var register = Register.new([0; 16])
  expect register.add("a") is none
  register.hashes[0] = u32.wrap(siphash.siphash([0; 16], "móra"))
  register.grow()
  expect register.add("Móra") is none
  expect register.add("MÓRA") == 1
  expect register.names.of(0) == "a" and register.names.of(1) == "Móra"
}

test "a register finds what a plain search does" (salt: [u8; 16], numbers: List<u8>) {
  var register = Register.new(salt), seen = List<u8>()
  for number in numbers + numbers {
    expect register.add("#{number}") == seen.find(number)
    seen.push_unique(number)
  }
}
