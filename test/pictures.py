#!/usr/bin/env python3
# Reads the built program's pictures with Python's own decoders.
import base64, re, struct, zlib
from xml.etree import ElementTree
from tool import fossil

SVG = "{http://www.w3.org/2000/svg}"


def png_pixels(png):
    assert png.startswith(b"\x89PNG\r\n\x1a\n")
    chunks, at = {}, 8
    while at < len(png):
        size, kind = struct.unpack_from(">I4s", png, at)
        end = at + 8 + size
        assert png[end:end + 4] == struct.pack(">I", zlib.crc32(png[at + 4:end]))
        chunks[kind], at = png[at + 8:end], end + 4
    width, height = struct.unpack_from(">II", chunks[b"IHDR"])
    rows, stride = zlib.decompress(chunks[b"IDAT"]), 1 + 3 * width
    return b"".join(rows[y * stride + 1:(y + 1) * stride] for y in range(height))


fossil("invent", "-o", "block.txt")

# The picture in the SVG is the same as the PPM.
view = ElementTree.fromstring(fossil("view", "block.txt"))
png = base64.b64decode(view.find(SVG + "image").get("href").removeprefix("data:image/png;base64,"))
assert fossil("view", "block.txt", "--format", "ppm", text=False) == b"P6\n960 720\n255\n" + png_pixels(png)

sheet = ElementTree.fromstring(fossil("depth", "block.txt"))
faces = [panel.get("id") for panel in sheet.findall(SVG + "g")]
assert faces == ["top", "bottom", "front", "back", "left", "right"], faces

# From here the skull hides nearly all of fragment 6, so that's numbered only in the list.
practice = fossil("invent", "--seed", "3")
badges = re.findall(r"<circle cx='([\d.]+)'[^>]*><text[^>]*>(\d+)<", fossil("view", "-", block=practice))
assert [number for x, number in badges if float(x) < 960] == list("123457"), badges
assert [number for x, number in badges if float(x) > 960] == list("1234567"), badges
