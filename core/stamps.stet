// Remembers when each slot was last touched, in two bytes for each slot.
//
// Time is counted in ticks, and a slot's stamp is the low 16 bits of its tick. A block of 64 slots
// and a region of 64 blocks each keep their latest tick in full, so an untouched one is skipped in
// one comparison, however old it is. A set of slots or of blocks is a mask with a bit for each.
import masks { Lane64 }
import ./blocks { slots_per_block }

pub const blocks_per_region = 64
pub const slots_per_region = slots_per_block * blocks_per_region

// The most ticks that a stamp can be ahead of its block's floor.
const stamp_span = 65_535

// How many ticks back the stamps can always see. It's a little short of a stamp's span, so that a
// block has to raise its floor only once in several thousand ticks.
pub const max_lookback = 60_000

// Tick 0 is the time before anything was touched.
pub type Tick = Size

// A stamp stands for the first tick from the floor on that has those low bits. A slot that was last
// touched before the floor is stamped with the floor.
type Block { floor: Tick = 0, stamps: [u16; slots_per_block] = [0; slots_per_block] }

type Region {
  latest: Tick = 0,
  block_latest: [Tick; 64] = [0; 64],
  blocks: [Block; 64] = [Block {}; 64],
}

pub type Stamps {
  pub readonly latest: Tick,
  pub readonly is_sealed: Bool,
  regions: List<Region>,
  // Each slot's last tick in full, so that the proofs in other modules needn't think of the wrap.
  touches: ProofOnly<SpecMap<u32, Int>>,
}
  claim @latest > 0 or @is_sealed
  claim every region in @regions { region.is_valid(@latest) }
  claim every slot: u32 { only_aged(@last_touch(slot), @tick_of(slot), @latest) }

pub fn Stamps.new() -> Stamps {
  Stamps { latest: 0, is_sealed: true, regions: [], touches: proof_only(SpecMap<u32, Int>()) }
}

// Records that a slot was touched after every tick that has been sealed.
pub fn Stamps.touch(edit self, slot: u32) {
  claim @latest == old @latest + Int(old @is_sealed) and not @is_sealed
  claim @tick_of(slot) == @latest
  claim every other: u32 {
    @last_touch(other) == if other == slot { @latest } else { (old self).last_touch(other) }
  }

  claim every other: u32 {
    other == slot or only_aged((old self).tick_of(other), @tick_of(other), @latest)
  }

  claim every block: u32 {
    @tick_of_block(block)
      == if block == slot / 64 { @latest } else { (old self).tick_of_block(block) }
  }

  if @is_sealed {
    @latest += 1
    @is_sealed = false
  }

  region = Int(slot) / slots_per_region
  if region >= @regions.size { @regions.grow_to(region + 1, Region {}) }
  @regions[region].touch(Int(slot) % slots_per_region, @latest)
  @touches = proof_only(@touches.with_entry(slot, @latest))
}

// Ends the current tick and returns it. The next one doesn't start until something is touched, so
// no time passes while nothing happens.
pub fn Stamps.seal(edit self) -> Tick {
  claim result == @latest and @is_sealed and @only_sealed(old self)

  @is_sealed = true
  @latest
}

// Whether the stamps can still tell what was touched after this tick.
pub fn Stamps.remembers(self, since: Tick) -> Bool { @latest - since <= max_lookback }

// Returns the blocks of a region that were touched after a tick.
pub simd fn Stamps.blocks_touched(self, region_index: Size, since: Tick) -> u64 {
  claim every block in 0..64 {
    has_bit(result, block) == (@tick_of_block(region_index * 64 + block) > since)
  }

  region = @regions.get(region_index) else return 0
  if region.latest <= since { return 0 }
  masks.bitmask_x64(block => region.block_latest[block] > since)
}

// Returns the slots of a block that were touched after a tick.
pub simd fn Stamps.slots_touched(self, block_index: Size, since: Tick) -> u64 {
  require @remembers(since)
  claim every lane in 0..64 {
    has_bit(result, lane) == (@tick_of(block_index * 64 + lane) > since)
  }

  claim every slot: u32 {
    if slot / 64 == block_index { has_bit(result, slot % 64) == (@last_touch(slot) > since) }
  }

  region = @regions.get(block_index / blocks_per_region) else return 0
  block = block_index % blocks_per_region
  if region.block_latest[block] <= since { return 0 }
  region.blocks[block].touched(since)
}

fn Region.touch(edit self, offset: Int, now: Tick) {
  require 0 <= offset < slots_per_region
  proved require @is_valid(now)
  claim @is_valid(now) and @tick_of(offset) == now
  claim every other in 0..slots_per_region {
    other == offset or only_aged((old self).tick_of(other), @tick_of(other), now)
  }

  block = offset / slots_per_block
  @latest = now
  @block_latest[block] = now
  @blocks[block].touch(offset % slots_per_block, now)
}

// A block deals with the wrap only when it's touched, so there's never a pause to sweep them all.
fn Block.touch(edit self, lane: Lane64, now: Tick) {
  proved require @floor <= now
  claim @floor == old @floor or @floor == now - max_lookback
  claim @tick_of(lane) == now
  claim every other in 0..64 {
    other == lane or @tick_of(other) == max((old self).tick_of(other), @floor)
  }

  if now - @floor > stamp_span { @raise_floor(now - max_lookback) }
  @stamps[lane] = u16.wrap(now)
}

fn Block.raise_floor(edit self, floor: Tick) {
  proved require floor >= @floor
  claim @floor == floor
  claim every lane in 0..64 { @tick_of(lane) == max((old self).tick_of(lane), floor) }

  for lane in 0..slots_per_block {
    if @height(lane) < floor - @floor { @stamps[lane] = u16.wrap(floor) }
  }

  @floor = floor
}

inline fn Block.touched(self, since: Tick) -> u64 {
  proved require @floor <= since <= @floor + stamp_span
  claim every lane in 0..64 { has_bit(result, lane) == (@tick_of(lane) > since) }

  seen = u16(since - @floor)
  masks.bitmask_x64(lane => @height(lane) > seen)
}

// How many ticks a stamp is ahead of the floor.
inline fn Block.height(self, lane: Lane64) -> u16 { @stamps[lane] -% u16.wrap(@floor) }

// The claims above are written in terms of these definitions, which are never compiled.

// The tick at which a slot was last touched.
pub spec fn Stamps.last_touch(self, slot: u32) -> Int { @touches.get(slot) else 0 }

// The tick that a touch would be given now.
pub spec fn Stamps.next_tick(self) -> Int { @latest + Int(@is_sealed) }

// This is `before`, unless its tick has been sealed since.
pub spec fn Stamps.only_sealed(self, before: Stamps) -> Bool {
  @latest == before.latest
    and @next_tick() >= before.next_tick()
    and every slot: u32 { @last_touch(slot) == before.last_touch(slot) }
}

// The tick that a slot's stamp stands for.
pub spec fn Stamps.tick_of(self, slot: Int) -> Int {
  if 0 <= slot and slot / 4096 < @regions.size {
    @regions[slot / 4096].tick_of(slot % 4096)
  } else {
    0
  }
}

// The tick at which any slot of a block was last touched.
pub spec fn Stamps.tick_of_block(self, block: Int) -> Int {
  if 0 <= block and block / 64 < @regions.size {
    @regions[block / 64].block_latest[block % 64]
  } else {
    0
  }
}

spec fn Region.tick_of(self, offset: Int) -> Int {
  if 0 <= offset < 4096 { @blocks[offset / 64].tick_of(offset % 64) } else { 0 }
}

spec fn Block.tick_of(self, lane: Int) -> Int {
  if 0 <= lane < 64 { @floor + @height(lane) } else { 0 }
}

// A stamp may be moved forward, but only among the ticks that are too old to be asked about.
pub spec fn only_aged(before: Int, after: Int, now: Int) -> Bool {
  after == before or before <= after <= now - max_lookback
}

spec fn Region.is_valid(self, now: Int) -> Bool {
  @latest <= now and every block in 0..64 {
    @block_latest[block] <= @latest and @blocks[block].is_valid(@block_latest[block])
  }
}

spec fn Block.is_valid(self, latest: Int) -> Bool {
  latest <= @floor + stamp_span
    and (@floor == 0 or @floor <= latest - max_lookback)
    and every lane in 0..64 { @tick_of(lane) <= latest }
}
