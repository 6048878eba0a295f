// A picture as a PNG, which is how an SVG holds pixels. It isn't compressed.
import crc
import ./picture { Picture }

const signature: [u8; 8] = [0x89, 'P', 'N', 'G', '\r', '\n', 0x1a, '\n']
const max_block_bytes = 65_535

pub fn encode(picture: Picture) -> List<u8> {
  var header = List<u8>()
  header.put_be32(u32(picture.width))
  header.put_be32(u32(picture.height))
  header.extend([8, 2, 0, 0, 0])  // 8 bits a channel, RGB, and not interlaced

  var rows = List<u8>()
  for row in picture.pixels.chunks(picture.width) {
    rows.push(0)  // This row isn't filtered.
    for color in row { rows.extend([color.red(), color.green(), color.blue()]) }
  }

  concat([signature, chunk("IHDR", header), chunk("IDAT", stored_zlib(rows)), chunk("IEND", [])])
}

fn chunk(kind: Str, body: [u8]) -> List<u8> {
  var bytes = List<u8>()
  bytes.put_be32(u32(body.size))
  bytes.extend(kind)
  bytes.extend(body)
  bytes.put_be32(crc.crc32(0, bytes[4..]))
  bytes
}

fn stored_zlib(bytes: [u8]) -> List<u8> {
  var stream: List<u8> = [0x78, 0x01]
  for block in bytes.chunks(max_block_bytes) {
    stream.push(0)
    stream.put_le16(u16(block.size))
    stream.put_le16(~u16(block.size))
    stream.extend(block)
  }

  stream.extend([1, 0, 0, 0xff, 0xff])  // The last block is empty.
  stream.put_be32(adler32(bytes))
  stream
}

fn adler32(bytes: [u8]) -> u32 {
  var low: u32 = 1, high: u32 = 0
  for byte in bytes {
    low = (low + byte) % 65_521
    high = (high + low) % 65_521
  }

  (high << 16) | low
}

expect adler32("Wikipedia") == 0x11e6_0398
expect chunk("IEND", []) == [0, 0, 0, 0, 'I', 'E', 'N', 'D', 0xae, 0x42, 0x60, 0x82]

expect stored_zlib("a")
  == [0x78, 1, 0, 1, 0, 0xfe, 0xff, 'a', 1, 0, 0, 0xff, 0xff, 0, 0x62, 0, 0x62]
