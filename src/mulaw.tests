// These values came from another implementation of G.711.
test "the codes are the standard ones" {
  codes: [u8; 10] = [0x00, 0x0f, 0x40, 0x7e, 0x7f, 0x80, 0xa5, 0xef, 0xfe, 0xff]
  expect codes.map(expand) == [-32_124, -16_764, -1884, -8, 0, 32_124, 6652, 132, 8, 0]

  samples: [i16; 8] = [0, 4, 100, 1000, -1000, 12_344, 32_767, -32_768]
  expect samples.map(compress) == [255, 254, 242, 206, 78, 151, 128, 0]
}

test "companding twice loses no more than companding once" {
  for code in 0..256 {
    expect expand(compress(expand(u8(code)))) == expand(u8(code))
  }
}
