// Collects the places that a vector scan finds, from one mask after another.
import masks

part proofs/offsets

// A mask has a bit for each lane of a window, and a block has a mask for each of its windows.
pub const lanes = 64
pub const windows = 64
pub const block_bytes = windows * lanes

// The offsets so far are the first `count` slots.
pub type Offsets { slots: List<Size> = [], count: Size = 0 }
  claim @count <= @slots.size and is_rising(@slots[..@count])

pub spec fn is_rising(offsets: [Int]) -> Bool {
  every later in 0..offsets.size {
    every earlier in 0..later { offsets[earlier] < offsets[later] }
  }
}

pub spec fn lists(offsets: [Int], at: Int) -> Bool { offsets.has(at) }

pub spec fn Offsets.has(self, at: Int) -> Bool { lists(@slots[..@count], at) }

pub spec fn Offsets.are_below(self, limit: Int) -> Bool {
  every at: Int {
    if @has(at) { at < limit }
  }
}

// Whether a block's masks have the bit for this byte of it.
pub spec fn block_has(found: [u64], at: Int) -> Bool {
  0 <= at < found.size * lanes and has_bit(found[at / lanes], at % lanes)
}

pub fn Offsets.new() -> Offsets {
  claim every at: Int { not result.has(at) }

  Offsets {}
}

// Adds `start` plus the position of each set bit. How many there are can't be predicted, so the
// `usual` number of slots are written with no branch, and any extra ones are overwritten later.
pub inline fn Offsets.add<usual>(edit self, start: Size, mask: u64) {
  proved require @are_below(start)
  claim every at: Int {
    @has(at) == ((old self).has(at) or has_bit(mask, at - start))
  }

  if @count + lanes > @slots.size { @slots.grow_by(@slots.size + lanes, 0) }

  spec earlier = @slots[..@count]
  fill<usual>(edit @slots[@count..@count + lanes], start, mask)
  @count += mask.count_ones()
  prove @slots[..@count] == earlier + set_bits(start, mask)
  prove every at in earlier { (old self).has(at) }
  proof join_rising(earlier, set_bits(start, mask), start)
}

inline fn fill<usual>(edit free: [Size], start: Size, mask: u64) {
  require free.size == lanes
  claim free[..mask.count_ones()] == set_bits(start, mask)

  spec all = set_bits(start, mask)
  var left = mask
  for k in 0..usual {
    invariant set_bits(start, left) == all[min(k, all.size)..]
    invariant every done in 0..min(k, all.size) { free[done] == all[done] }

    free[k] = start + masks.first_set_bit(left)
    left = masks.clear_first_set_bit(left)
  }

  if left != 0 {
    for k in usual..mask.count_ones() {
      invariant set_bits(start, left) == all[k..]
      invariant every done in 0..k { free[done] == all[done] }

      free[k] = start + masks.first_set_bit(left)
      left = masks.clear_first_set_bit(left)
    }
  }
}

// Most of a block's masks are empty, so a mask of the masks picks out the others.
pub inline fn Offsets.add_block<usual>(edit self, start: Size, found: [u64]) {
  require found.size == windows
  proved require @are_below(start)
  claim every at: Int {
    @has(at) == ((old self).has(at) or block_has(found, at - start))
  }

  var left = masks.bitmask_x64(w => found[w] != 0)
  spec var done = 0
  while left != 0 {
    invariant every w in 0..windows { has_bit(left, w) == (w >= done and found[w] != 0) }
    invariant every at: Int {
      @has(at)
        == ((old self).has(at) or (at < start + done * lanes and block_has(found, at - start)))
    }

    w = masks.first_set_bit(left)
    @add<usual>(start + w * lanes, found[w])
    left = masks.clear_first_set_bit(left)
    spec done = w + 1
  }
}

pub fn Offsets.into_list(take self) -> List<Size> {
  claim is_rising(result) and every at: Int { lists(result, at) == (old self).has(at) }

  var list = take @slots
  list.truncate(@count)
  list
}
