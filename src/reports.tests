pub fn stack_of(release: Release, addresses: [u64]) -> Stack {
  Stack { release, addresses: addresses.map(value => Address { value }) }
}

test "a report has a release, addresses and perhaps details" {
  expect parse(`{"release":7,"addresses":["0x10","0XfF"],"details":"on a phone"}`)
    == Report { stack: stack_of(7, [16, 255]), details: "on a phone" }
  expect parse(`{"release":0,"addresses":[],"other":1}`) == Report { stack: stack_of(0, []) }
}

test "details of any shape are accepted" {
  expect parse(`{"release":1,"addresses":[],"details":{"os":14}}`).details == `{"os":14}`
  expect parse(`{"release":1,"addresses":[],"details":null}`).details is none
}

type NonAscii = u8 where it >= 0x80

test "no bytes outside ASCII in a report's other text cost it its count" (odd: List<NonAscii>) {
  (before, after) = each((`"details":"`, `"`), (`"details":{"a":["`, `"]}`), (`"other`, `":1`))
  bytes = odd.map(byte => u8(byte))
  line = concat([`{"release":7,"addresses":["0x10"],`, before, bytes, after, "}"])
  expect parse(line).stack == stack_of(7, [16])
}

test "an address may use all 64 bits" {
  expect Address.read("0xffffffffffffffff") == Address { value: u64.max_value() }
  expect Address.read(each("0x10000000000000000", "0x", "10", "0x-1", "0x+1", "0xg", "")) is none
}

test "an address reads back from its text" (address: Address) {
  expect Address.read(address.text()) == address
}

test "a line that isn't a report is refused" {
  line: Str = each(
    `[]`,
    `{"release":1}`,
    `{"addresses":[]}`,
    `{"release":-1,"addresses":[]}`,
    `{"release":1.5,"addresses":[]}`,
    `{"release":"1.2.3","addresses":[]}`,
    `{"release":1,"addresses":[16]}`,
    `{"release":1,"addresses":["0x1"`,
  )

  expect parse(line) fails json.Error { .. }
}

test "a damaged line never causes a panic" (position: u8, new_byte: u8) {
  var line = copy `{"release":7,"addresses":["0x10","0xff"],"details":{"a":["b"]}}`.bytes
  line[Int(position) % line.size] = new_byte
  _ = parse(line) catch json.Error(_) { return }
}
