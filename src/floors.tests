test "a huge square root steps up at each square" (seed: u64, power: u8) {
  root = Integer.from_i128(seed).add_int(1).pow(Int(power) % 24 + 1)
  expect floor_sqrt(root.mul(root)) == root
  expect floor_sqrt(root.mul(root).sub_int(1)) == root.sub_int(1)
}
