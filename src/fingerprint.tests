import ./samples { file }

// These numbers come from Python's hashlib.
test "a fingerprint is made as agents make it" {
  made = of(file("bin/editor", "program").entry())
  expect made.path_id == 0x21a404756c216acc and made.content_id == 0x1310ca2c8932dbd1
  expect made.checksum == 0xb5e61059
  expect made.draws == [0x22c8c899, 0x7f8720c0, 0xa24de748, 0x764afd8c]
}
