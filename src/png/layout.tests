fn header(width: u32, depth: u8, code: u8) -> List<u8> {
  concat([width.be_bytes(), u32(1).be_bytes(), [depth, code, 0, 0, 0]])
}

fn layout_of(body: [u8], extra: [Chunk] = []) -> Layout {
  Layout.read([Chunk { kind: "IHDR", body }] + extra)
}

fn unpacked(width: u32, depth: u8, code: u8, row: [u8], extra: [Chunk] = []) -> List<Pixel> {
  var pixels = List<Pixel>.filled(width, [0; 4])
  layout_of(header(width, depth, code), extra).unpack(row, edit pixels)
  pixels
}

test "each kind of pixel is unpacked" {
  expect unpacked(2, 1, 0, [0b0100_0000]) == [[0, 0, 0, 255], [255; 4]]
  expect unpacked(2, 2, 0, [0b0110_0000]) == [[85, 85, 85, 255], [170, 170, 170, 255]]
  expect unpacked(1, 4, 0, [0x30]) == [[51, 51, 51, 255]]
  expect unpacked(1, 8, 4, [7, 9]) == [[7, 7, 7, 9]]
  expect unpacked(2, 8, 2, [1, 2, 3, 4, 5, 6]) == [[1, 2, 3, 255], [4, 5, 6, 255]]
  expect unpacked(1, 8, 6, [1, 2, 3, 4]) == [[1, 2, 3, 4]]
  expect unpacked(1, 16, 6, [0, 128, 0, 129, 9, 9, 255, 255]) == [[0, 1, 9, 255]]
}

test "a palette gives each index its color and its opacity" {
  palette = [Chunk { kind: "PLTE", body: [1, 2, 3, 4, 5, 6] }, Chunk { kind: "tRNS", body: [99] }]
  expect unpacked(2, 4, 3, [0x10], palette) == [[4, 5, 6, 255], [1, 2, 3, 99]]
  expect unpacked(2, 4, 3, [0x12], palette) fails Problem.bad_pixels
}

test "one color may be transparent" {
  clear = [Chunk { kind: "tRNS", body: [0, 1, 0, 2, 0, 3] }]
  expect unpacked(2, 8, 2, [1, 2, 3, 1, 2, 4], clear) == [[1, 2, 3, 0], [1, 2, 4, 255]]
}

test "an impossible header is refused" {
  expect layout_of(header(0, 8, 2)) fails Problem.bad_header
  expect layout_of(header(1, 4, 2)) fails Problem.bad_header
  expect layout_of(header(1, 16, 3)) fails Problem.bad_header
  expect layout_of(header(1, 8, 5)) fails Problem.bad_header
  expect layout_of([]) fails Problem.bad_header
  expect layout_of(header(65_535, 8, 2)).width == 65_535
  expect layout_of(header(65_536, 8, 2)) fails Problem.too_large
}

test "a missing header, an unknown method or a palette or transparency of the wrong size is refused" {
  expect Layout.read([]) fails Problem.bad_header
  expect layout_of(
    header(1, 8, 2)[..10] + each([1, 0, 0], [0, 1, 0], [0, 0, 2])
  ) fails Problem.bad_header

  (palette, clear) = (Chunk { kind: "PLTE", body: [1, 2, 3] }, Chunk { kind: "tRNS", body: [0, 0] })
  expect layout_of(header(1, 8, 3), [Chunk { kind: "PLTE", body: [1, 2] }]) fails Problem.bad_header
  expect layout_of(header(1, 8, 3), [palette, clear]) fails Problem.bad_header
  expect layout_of(header(1, 8, 2), [clear]) fails Problem.bad_header
}

test "an unknown chunk is skipped only if its name allows that" {
  expect layout_of(header(1, 8, 2), [Chunk { kind: "nEWs", body: [] }]) succeeds
  expect layout_of(header(1, 8, 2), [Chunk { kind: "NEWs", body: [] }]) fails Problem.unknown_chunk
}
