// A picture, and its file formats.

// Red, green and blue, in sRGB.
pub type Color = [u8; 3]

pub data Picture { width: Int, height: Int, pixels: List<Color> }
  where pixels.size == width * height

pub fn Picture.ppm(self) -> List<u8> {
  var file = concat(["P6\n{@width} {@height}\n255\n"])
  for pixel in @pixels { file.extend(pixel) }
  file
}

expect Picture { width: 2, height: 1, pixels: [['a', 'b', 'c'], ['d', 'e', 'f']] }.ppm()
  == "P6\n2 1\n255\nabcdef".bytes
