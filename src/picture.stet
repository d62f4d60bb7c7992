// A picture, and its file formats.
import crc

// Red, green and blue, in sRGB.
pub type Color = [u8; 3]

pub data Picture { width: Int, height: Int, pixels: List<Color> }
  where pixels.size == width * height

pub fn Picture.ppm(self) -> List<u8> {
  var file = concat(["P6\n{@width} {@height}\n255\n"])
  for pixel in @pixels { file.extend(pixel) }
  file
}

// An SVG can't hold a PPM, so it gets a PNG. This one isn't compressed.
pub fn Picture.png(self) -> List<u8> {
  var header = List<u8>()
  header.put_be32(u32(@width))
  header.put_be32(u32(@height))
  header.extend([8, 2, 0, 0, 0])  // 8 bits each of red, green and blue, not interlaced

  var rows = List<u8>()
  for row in @pixels.chunks(@width) {
    rows.push(0)  // no filter
    for pixel in row { rows.extend(pixel) }
  }

  signature: [u8; 8] = [0x89, 'P', 'N', 'G', '\r', '\n', 0x1a, '\n']
  concat([signature, chunk("IHDR", header), chunk("IDAT", zlib_stored(rows)), chunk("IEND", [])])
}

fn chunk(kind: Str, contents: [u8]) -> List<u8> {
  checksum = crc.crc32(crc.crc32(0, kind), contents)
  concat([u32(contents.size).be_bytes(), kind, contents, checksum.be_bytes()])
}

// Wraps bytes as a zlib stream (RFC 1950) of blocks that are stored as they are.
fn zlib_stored(bytes: [u8]) -> List<u8> {
  var stream: List<u8> = [0x78, 0x01], left = bytes.size
  for piece in bytes.chunks(0xffff) {
    left -= piece.size
    stream.push(if left == 0 { 1 } else { 0 })
    stream.put_le16(u16(piece.size))
    stream.put_le16(~u16(piece.size))
    stream.extend(piece)
  }

  stream.put_be32(adler32(bytes))
  stream
}

fn adler32(bytes: [u8]) -> u32 {
  var low: u32 = 1, high: u32 = 0
  for byte in bytes {
    low = (low + byte) % 65521
    high = (high + low) % 65521
  }

  (high << 16) | low
}

expect adler32("Wikipedia") == 0x11e60398
expect chunk("IEND", []) == [0, 0, 0, 0, 'I', 'E', 'N', 'D', 0xae, 0x42, 0x60, 0x82]

expect Picture { width: 2, height: 1, pixels: [['a', 'b', 'c'], ['d', 'e', 'f']] }.ppm()
  == "P6\n2 1\n255\nabcdef".bytes
