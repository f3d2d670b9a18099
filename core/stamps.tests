// Has the effect of many ticks in which only slots that the test never looks at were touched.
fn Stamps.skip(edit self, ticks: Size) {
  @latest += ticks
  @is_sealed = true
}

test "a touch shows in its own block and slot, and only from an earlier tick" {
  var stamps = Stamps.new()
  before = stamps.seal()
  stamps.touch(4096 + 2 * 64 + 5)
  expect stamps.blocks_touched(1, before) == 1 << 2
  expect stamps.slots_touched(64 + 2, before) == 1 << 5
  expect stamps.blocks_touched(0, before) == 0 and stamps.blocks_touched(2, before) == 0

  after = stamps.seal()
  expect stamps.blocks_touched(1, after) == 0 and stamps.slots_touched(64 + 2, after) == 0
}

test "a tick takes both a touch and a seal" {
  var stamps = Stamps.new()
  expect stamps.seal() == 0 and stamps.seal() == 0
  stamps.touch(1)
  stamps.touch(2)
  expect stamps.seal() == 1 and stamps.seal() == 1
}

test "an old stamp never looks new, as the counter wraps three times" {
  var stamps = Stamps.new()
  stamps.touch(0)
  for _ in 0..200_000 {
    since = stamps.seal()
    stamps.touch(1)
    expect stamps.slots_touched(0, since) == 0b10
  }
}

test "the oldest touch that's remembered survives a rise of the floor" {
  var stamps = Stamps.new()
  stamps.skip(each(5534, 5535, 5536, 65_534, 65_535, 1 << 40))
  stamps.touch(0)
  since = stamps.seal()
  stamps.touch(1)
  stamps.skip(59_998)
  stamps.touch(2)
  expect stamps.remembers(since) and stamps.slots_touched(0, since) == 0b110

  stamps.skip(1)
  expect not stamps.remembers(since)
}

const sample_slots: [u32; 5] = [0, 1, 63, 64, 4097]

type Pick = Int where 0 <= it < 5
type Step = touch(Pick) | seal | skip(u16) | skip_far(Pick)

test "the stamps agree with ticks that are kept in full" (steps: List<Step>) {
  var stamps = Stamps.new(), last_touched = Map<u32, Tick>(), sealed: List<Tick> = [0]
  for step in steps {
    match step {
      :touch(pick) => {
        stamps.touch(sample_slots[pick])
        expect sealed.all(tick => tick < stamps.latest)
        last_touched[sample_slots[pick]] = stamps.latest
      }
      :seal => sealed.push(stamps.seal())
      :skip(ticks) => stamps.skip(ticks)
      :skip_far(pick) => stamps.skip([5535, 30_000, 59_999, 65_535, 131_071][pick])
    }

    for since in sealed.last_items(4) {
      var slots = [u64(0); 65], blocks = [u64(0); 2]
      for slot, tick in last_touched {
        if tick <= since { continue }
        slots[slot / 64] |= u64(1) << (slot % 64)
        blocks[slot / 4096] |= u64(1) << (slot / 64 % 64)
      }

      expect [0, 1].all(region => stamps.blocks_touched(region, since) == blocks[region])
      if stamps.remembers(since) {
        expect [0, 1, 2, 64].all(block => stamps.slots_touched(block, since) == slots[block])
      }
    }
  }
}
