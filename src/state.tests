import codec

// Version 1 saved this for an a.log.1 that it had read, and an a.log with one piece printed.
const version_1 = """
  818477a107d010161f3745997dd79f9ac76ae10182777e60c9a2072210e63d224827720a7c2f9650e500c03604000101
  85da23df30bc32a45ba4cd850b047906232fde9d45dd8214b9fcfa1f19bb35037ddf9c62041fb23aabfc141df9188214
  b9fcfa1f19bb35037ddf9c620482050783a61a464598000447612e6c6f672e31c19dab01e084de9db2ae77defcfa8205
  0783a61a46459800621bbe36426b1bb24e2d051ec7fecd17a3640604021a701101c0360400000085da23df30bc32a45b
  a4cd850b047906232fde9d45dd8214b9fcfa1f2e46fffa0946306c1900011fb23aabfc141df9188214b9fcfa1f8a4d1e
  208889a56319000482050783a61a474598001a00000145612e6c6f67c05f10e084de9db2ae77defcfa82050783a61a47
  459800621bbe36426b1bae02f2091e4737cf17a364061a70110102e01eb578cf17a36406848b0e9e22c5485aba00001a
  04000100857f0074170541c5797781e01ec7fecd17a36406825cabb5b5e271d06188af54273fe2000000000000000082
  5cabb5b5e271d06188af54273fe24bcfed5e3f00f040e200000000000010401a0400014161
  """

test "an unfinished line in a state of version 1 goes on in the newest file that was begun" {
  contents = codec.from_hex(version_1.lines().join("")) else panic("it's hex")
  saved = bytes.try_decode<Saved>(contents) else panic("it reads")
  expect saved.logs[0].trail.files.map(file => (file.seen.mark.position, file.is_mid_line))
    == [(4, false), (65536, true)]
}

test "a state from before gzip was read notes if it has forgotten a file that was read" {
  contents = codec.from_hex(version_1.lines().join("")) else panic("it's hex")
  var log = (bytes.try_decode<Saved>(contents) else panic("it reads")).logs[0]
  expect log.trail.forgotten_until is none

  _ = log.trail.files.remove(0)
  saved = bytes.try_decode<Saved>(bytes.encode(SavedV2 { logs: [log] })) else panic("it reads")
  expect log.surveyed_at is not none and saved.logs[0].trail.forgotten_until == log.surveyed_at
}
