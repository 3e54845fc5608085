fn nearest_bits(distance: F64) -> u16 { nearest(distance).bits() }

test nearest_bits {
  70.0              => 0x5460
  70.03125          => 0x5460
  70.03125000000001 => 0x5461
  70.09375          => 0x5462
  -70.09375         => 0xd462
  65_504.0          => 0x7bff
  -65_504.0         => 0xfbff
  -0.0              => 0
  -2.9e-8           => 0
  -3e-8             => 0x8001
}
