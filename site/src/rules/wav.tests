import codec

test "a file is the same as Python's wave module writes" {
  header =
    "524946462a00000057415645666d7420100000000100010080bb000000770100020010006461746106000000"
  expect codec.hex(encode([0.0, 1.0, -0.25])) == header + "0000ff7f00e0"
}
