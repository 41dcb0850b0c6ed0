const entries = """
  # Seen last week
  EVIL.test
  *.bad.test   # and whatever is under it

  198.51.100.0/24
  44D88612FEA8A8F36DE82E1278ABB02F
  """

fn is_listed(text: Str) -> Bool {
  list = KnownList.parse("blocked", :malicious, 100, entries)
  list.has(Indicator.parse(text) else panic("the indicator is valid"))
}

test "a list has its entries, and what its patterns and networks cover" {
  expect is_listed(
    each("evil.test", "a.b.bad.test", "198.51.100.200", "44d88612fea8a8f36de82e1278abb02f")
  )
  expect not is_listed(each("www.evil.test", "bad.test", "notbad.test", "198.51.101.1"))
}

test "an entry that can't be read is refused, with its line" {
  text = "evil.test\n{each("evil", "*.", "198.51.100.1/24", "a.test b.test")}\n"
  expect KnownList.parse("blocked", :malicious, 100, text) fails BadEntry { line_number: 2 }
}

test "a 6to4 network on a list has its addresses" {
  list = KnownList.parse("blocked", :malicious, 100, "2002:c633:6400::/40")
  expect list.has(Indicator.parse("2002:c633:6407::1") else panic("the address is valid"))
}

// A translator's whole prefix stands for no IPv4 network, so at least one bit follows it.
type Bits = Int where 1 <= it <= 32

test "a listed network has just its own addresses, however either is written" (
  inside: u32,
  other: u32,
  bits: Bits,
) {
  shift = 32 - bits
  for (spelled, length) in spellings(u32(Int(inside) >> shift << shift)) {
    list = KnownList.parse("blocked", :malicious, 100, "{spelled}/{length + bits}")
    for address in [inside, other] {
      for (written, _) in spellings(address) {
        indicator = Indicator.parse(written) else panic("the address is valid")

        // :: and ::1 wrap nothing. Only a network that's written as they are has them, and one that
        // has no more than them has no IPv4 address.
        is_compatible = spelled.starts_with("::") and spelled.count(":") == 3
        is_apart = if indicator.value is "::" | "::1" {
          not is_compatible
        } else {
          is_compatible and inside <= 1 and bits >= 31
        }

        expect list.has(indicator)
          == (Int(address) >> shift == Int(inside) >> shift and not is_apart)
      }
    }
  }
}

// Returns each way to write an IPv4 address, with the number of bits that come before it.
fn spellings(address: u32) -> List<(Text, Int)> {
  groups = "{(Int(address) / 0x1_0000).hex(4)}:{(Int(address) % 0x1_0000).hex(4)}"
  [
    ("{addr.Addr.v4(address)}", 0),
    ("::ffff:{groups}", 96),
    ("::{groups}", 96),
    ("64:ff9b::{groups}", 96),
    ("2002:{groups}::", 16),
  ]
}
