const sample_slots: [u32; 4] = [0, 1, 63, 130]

type Pick = Int where 0 <= it < 4

test "each slot shows for its last owner alone" (steps: List<(Pick, Pick?)>) {
  var own = OwnEdits.new(), owners = Map<u32, Pick?>()
  for (pick, owner) in steps {
    own.remove(sample_slots[pick])
    if owner is some(reader) { own.add(sample_slots[pick], reader) }
    owners[sample_slots[pick]] = owner
  }

  for reader in 0..4 {
    var expected = [u64(0); 4]
    for slot, owner in owners {
      if owner == reader { expected[slot / 64] |= u64(1) << (slot % 64) }
    }

    for block in 0..4 { expect own.block(block, reader) == expected[block] }
  }
}

test "nothing is kept until a slot has an owner, or for an owner that has no slots left" {
  var own = OwnEdits.new()
  own.remove(5000)
  expect own.blocks.is_empty()

  for reader in 0..1000 {
    for slot in [u32(3), 4] {
      own.remove(slot)
      own.add(slot, reader)
    }
  }

  expect own.blocks == [[Share { owner: 999, slots: 0b11000 }]]
}
