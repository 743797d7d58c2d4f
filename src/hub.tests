import ./refusal { Refusal }

test "a full server refuses another table, until one is free" {
  var hub = Hub {}, tx = Tx.for_test()
  for _ in 0..1000 { hub.run(edit tx, hub.connect(), :host("hal")) }
  late = hub.connect()
  expect hub.run(edit tx, late, :host("hope")) fails Refusal { .. }
  for _ in 0..2 { hub.disconnect(edit tx, ClientId(1)) }  // Its cleanup may run twice.
  hub.run(edit tx, late, :host("hope"))
  expect hub.is_at_table(late)
}
