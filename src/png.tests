import colors

type Side = Int where 1 <= it <= 9

// A plain reader, from the PNG and zlib specifications, for the one kind of PNG that's written.
fn decode(file: [u8]) -> Picture {
  expect file[..8] == [137, 80, 78, 71, 13, 10, 26, 10]
  var chunks = Map<Text, List<u8>>(), at = 8
  while at < file.size {
    end = at + 8 + Int(file.be32(at) else panic("a chunk has a size"))
    expect file.be32(end) == crc.crc32(0, file[at + 4..end])
    chunks[file[at + 4..at + 8].utf8_lossy()] = copy file[at + 8..end]
    at = end + 4
  }

  expect chunks.keys() == ["IHDR", "IDAT", "IEND"]
  (some(header), some(stream)) = (chunks.get("IHDR"), chunks.get("IDAT")) else panic("it has both")
  (some(width), some(height)) = (header.be32(0), header.be32(4)) else panic("it has a size")
  expect header[8..] == [8, 2, 0, 0, 0]  // RGB, with 8 bits a channel

  var pixels = List<colors.Color>()
  for row in unstored(stream).chunks(1 + 3 * Int(width)) {
    expect row[0] == 0  // no filter
    pixels.append(row[1..].chunks(3).map(rgb => colors.rgb(rgb[0], rgb[1], rgb[2])))
  }

  Picture { width: Int(width), height: Int(height), pixels }
}

fn unstored(stream: [u8]) -> List<u8> {
  var bytes = List<u8>(), at = 2, is_last = false
  while not is_last {
    is_last = stream[at] == 1
    size = stream.le16(at + 1) else panic("a block has a size")
    expect stream[at] <= 1 and stream.le16(at + 3) == ~size
    bytes.extend(stream[at + 5..at + 5 + size])
    at += 5 + size
  }

  expect stream[at..] == adler32(bytes).be_bytes()
  bytes
}

// No two of its pixels are alike.
fn numbered(width: Int, height: Int, blue: u8) -> Picture {
  pixels = List.filled_by(width * height, n => colors.rgb(u8(n % 256), u8(n / 256), blue))
  Picture { width, height, pixels }
}

test "a picture reads back as it was" (width: Side, height: Side, blue: u8) {
  picture = numbered(width, height, blue)
  expect decode(encode(picture)) == picture
}

test "so does one that just fills a block, or needs a second" {
  picture = numbered(28, each(771, 772), 200)  // 771 rows of 85 bytes are 65,535 bytes.
  expect decode(encode(picture)) == picture
}
