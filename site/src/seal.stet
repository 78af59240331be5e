// What's kept between visits begins with a checksum, so that damage is noticed.
import crc

pub fn sealed(contents: [u8]) -> List<u8> {
  claim unsealed(result) == contents

  var kept = List<u8>()
  kept.put_le32(crc.crc32(0, contents))
  kept.extend(contents)
  kept
}

// It's none if the bytes have been damaged.
pub fn unsealed(kept: [u8]) -> [u8]? {
  checksum = try kept.le32(0)
  if checksum == crc.crc32(0, kept[4..]) { kept[4..] } else { none }
}

test "a changed byte is noticed, wherever it is" (contents: List<u8>, change: u8) {
  for at in 0..sealed(contents).size {
    var kept = sealed(contents)
    kept[at] ^= change
    expect (unsealed(kept) is none) == (change != 0)
  }
}

test "a file that's cut short is noticed" {
  kept = sealed("green grains on cream paper")
  for size in 0..kept.size { expect unsealed(kept[..size]) is none }
}
