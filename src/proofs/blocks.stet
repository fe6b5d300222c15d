// An edge's blocks hold its steps, in order.
part of edge

spec fn joined(blocks: [List<Step>]) -> [Step] { blocks.flat_map(block => block) }

spec fn is_split(steps: [Step], first: [Step], later: [List<Step>]) -> Bool {
  steps == first + joined(later) and every block in later { block.size > 0 }
}

// The steps of the blocks before one.
spec fn before(first: [Step], later: [List<Step>], at: Int) -> [Step] {
  if 0 < at <= later.size + 1 { first + joined(later[..at - 1]) } else { [] }
}

spec fn block_of(first: [Step], later: [List<Step>], at: Int) -> [Step] {
  if 0 < at <= later.size { later[at - 1] } else { first }
}

// Where one of a block's steps is among them all.
spec fn Edge.index(self, stretch: Stretch, at: Int) -> Int {
  before(@first, @later, stretch.block).size + at
}

spec fn Edge.has(self, stretch: Stretch) -> Bool {
  0 <= stretch.block <= @later.size
    and 0 <= stretch.start <= stretch.end <= block_of(@first, @later, stretch.block).size
    and @index(stretch, stretch.end) <= @steps.size
}

spec fn Edge.replaced(self, stretch: Stretch, steps: [Step]) -> [Step] {
  require @has(stretch)

  @steps[..@index(stretch, stretch.start)] + steps + @steps[@index(stretch, stretch.end)..]
}

// Whether a stretch has just the steps that touch some columns.
spec fn Edge.has_touching(self, stretch: Stretch, left: Int, right: Int) -> Bool {
  (start, end) = (@index(stretch, stretch.start), @index(stretch, stretch.end))
  @has(stretch)
    and @steps[start..end] == block_of(@first, @later, stretch.block)[stretch.start..stretch.end]
    and (every i in 0..start { @steps[i].right < left })
    and (every i in start..end { left <= @steps[i].right and @steps[i].left <= right })
    and every i in end..@steps.size { right < @steps[i].left }
}

proof fn joined_in_two(blocks: [List<Step>], at: Int) {
  require 0 <= at <= blocks.size
  claim joined(blocks) == joined(blocks[..at]) + joined(blocks[at..])
}

proof fn one_more_block(first: [Step], later: [List<Step>], at: Int) {
  require 0 <= at <= later.size
  claim before(first, later, at + 1) == before(first, later, at) + block_of(first, later, at)
}

proof fn joined_around(first: [Step], later: [List<Step>], at: Int) {
  require 0 <= at <= later.size
  claim first + joined(later)
    == before(first, later, at) + block_of(first, later, at) + joined(later[at..])
}

proof fn blocks_are_in_order(steps: [Step], first: [Step], later: [List<Step>], at: Int) {
  require are_in_order(steps), is_split(steps, first, later), 0 <= at <= later.size

  spec (earlier, block, rest) =
    (before(first, later, at), block_of(first, later, at), joined(later[at..]))
  claim steps == earlier + block + rest and are_in_order(block)
  claim at == 0 or every step in earlier { step.right <= later[at - 1][0].left }
  claim at == later.size or every step in rest { later[at][0].left <= step.left }

  joined_around(first, later, at)
}

proof fn blocks_are_joined(
  steps: [Step],
  old_first: [Step],
  old_later: [List<Step>],
  from: Int,
  to: Int,
  first: [Step],
  later: [List<Step>],
) {
  require is_split(steps, old_first, old_later), 0 <= from < to <= old_later.size

  spec more = joined(old_later[from..to])

  require if from == 0 {
    first == old_first + more and later == old_later[to..]
  } else {
    first == old_first
      and later.size == old_later.size - (to - from)
      and later[..from - 1] == old_later[..from - 1]
      and later[from - 1] == old_later[from - 1] + more
      and later[from..] == old_later[to..]
  }

  claim is_split(steps, first, later)
  claim before(first, later, from) == before(old_first, old_later, from)
  claim later[from..] == old_later[to..]

  joined_around(first, later, from)
}
