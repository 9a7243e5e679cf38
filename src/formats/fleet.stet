// Reads a fleet file, in which each line has a vehicle and its mechanic's address.
pub module

import smtp { Address }
import ./lines { Problem }

// Returns each vehicle's mechanic.
pub fn parse(text: Str) -> Map<Text, Address> fails Problem {
  var mechanics = Map<Text, Address>()
  for line in lines.split(text) {
    [vehicle, written] =
      line.words else fail line.problem("expected a vehicle and an email address")
    address = parse_address(written) else fail line.problem("`{written}` isn't an email address")
    if mechanics.has(vehicle) { fail line.problem("vehicle {vehicle} is already listed") }
    mechanics[vehicle] = address
  }

  mechanics
}

// Case never matters in a domain. It may before the @, so that part is left as it is.
internal fn parse_address(text: Str) -> Address? {
  (mailbox, domain) = text.cut_last('@')
  Address.parse("{mailbox}@{(try domain).lower_ascii()}")
}

test "each vehicle has a mechanic" {
  mechanics = parse("# depot 1\nT1 ann@example.com\nT2  Bo@Example.COM\n")
  expect mechanics.map((vehicle, address) => "{vehicle} {address.as_str()}")
    == ["T1 ann@example.com", "T2 Bo@example.com"]
}

test "a wrong line is refused" {
  line = each("T2", "T2 bo", "T2 bo@a.test cy@a.test", "T2 bo@a.test,cy@a.test", "T1 bo@a.test")
  expect parse("T1 ann@a.test\n{line}") fails Problem { line_number: some(2), .. }
}
