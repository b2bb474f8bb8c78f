import ./notation { combinations, target }

// Returns whether the last retirement in `order` can strand a model that plays these.
fn last_can_strand(order: Str, plays: Str) -> Bool {
  targets = order.words().map(word => target(word))
  var earlier = Targets {}
  for before in targets[..targets.size - 1] { earlier.add(before) }
  can_strand(targets[targets.size - 1], earlier, combinations(plays))
}

test "a model is stranded only when its last combination goes" {
  expect last_can_strand("format/mpeg2", "mpeg2/hls mpeg2/dash")
  expect last_can_strand("delivery/hls", "mpeg2/hls h264/hls")
  expect not last_can_strand("format/mpeg2", "mpeg2/hls h264/hls")
  expect not last_can_strand("format/mpeg2", "h264/hls")
  expect not last_can_strand("format/mpeg2", "")
}

test "a format and a delivery method may share a name" {
  expect not last_can_strand("delivery/flash", "flash/rtmp")
}

test "retirements that are harmless alone strand a model together" {
  expect not last_can_strand("delivery/dash", "mpeg2/hls h264/dash")
  expect last_can_strand("format/mpeg2 delivery/dash", "mpeg2/hls h264/dash")
}

test "a retirement strands a model if the one that was to strand it slips" {
  expect last_can_strand("format/mpeg2 format/vc1 delivery/dash", "mpeg2/hls vc1/dash")
}

test "a retirement that can never take the last combination strands nothing" {
  expect not last_can_strand("format/mpeg2 delivery/hls", "mpeg2/hls mpeg2/dash")
  expect not last_can_strand("format/mpeg2 format/vc1", "mpeg2/hls")
}
