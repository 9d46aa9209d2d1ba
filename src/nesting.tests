// Random blocks that nest, and a model of which covers which. The model compares strings of bits,
// and calls none of the program's code.
import addr
import random

// The blocks lie along two addresses, so they often nest or just fail to. An IPv6 block may begin
// or end with the bits of an IPv4 one, or be that block's mapped form.
pub fn random_prefixes(edit rng: random.Rng) -> List<Text> {
  addresses = [random_ipv4(edit rng), random_ipv4(edit rng)]
  var prefixes = List<Text>()
  for _ in 0..=rng.below(30) {
    ipv4 = addresses[rng.below(2)]
    bytes: List<u8> = match rng.below(5) {
      0 | 1 => ipv4
      2 => ipv4 + List.filled(12, u8(0))
      3 => List.filled(12, u8(0)) + ipv4
      else => List.filled(10, u8(0)) + List.filled(2, u8(0xff)) + ipv4
    }

    width = 8 * bytes.size
    length = [0, width, width - rng.below(33), rng.below(width)][rng.below(4)]
    address = addr.from_bytes(bytes) else panic("it has 4 bytes or 16")
    prefixes.push_unique("{addr.Net.new(address, length) else panic("the length fits")}")
  }

  prefixes
}

fn random_ipv4(edit rng: random.Rng) -> List<u8> {
  if rng.chance(0.3) { List.filled(4, u8(0xff * rng.below(2))) } else { rng.bytes(4) }
}

// A block's family, and then the bits that its addresses share.
fn shared_bits(prefix: Str) -> Text {
  block = addr.parse_net(prefix) else panic("it's a block")
  family = if prefix.has(':') { "6" } else { "4" }
  bits = block.first.bytes().map(byte => Int(byte).to_radix(2, 8)).join("")
  "{family}{bits[..block.prefix_length]}"
}

// The note that `outages` has to give this block, in a scenario that has all of these.
pub fn notes(prefix: Str, listed: [Text]) -> List<Text> {
  own = shared_bits(prefix)
  wider = listed.filter(other => other != prefix and own.starts_with(shared_bits(other)))
  narrowest = wider.max_by(other => shared_bits(other).size) else return []
  [
    "note: {narrowest} also covers these addresses, and may carry traffic that's counted as lost here",
  ]
}
