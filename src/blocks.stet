// A history with a summary of each whole block of its rows. A question about any stretch is
// answered from the blocks that it covers, and only reads single rows at its two ends.
import ./floats
import ./history { History }
import ./kernel { block_size, lane_count }
import ./summary { Stretch, Summary }

pub type Blocks { pub readonly fund: History, summaries: List<Summary> }
  claim if floats.are_exact() { are_blocks_of(@fund, @summaries) }

spec fn are_blocks_of(fund: History, summaries: [Summary]) -> Bool {
  every at, block in summaries {
    block.rows.start == at * block_size
      and block.rows.end == (at + 1) * block_size
      and block.is_true_of(fund)
  }
}

pub fn Blocks.new(take fund: History) -> Blocks {
  claim identical(result.fund, old fund)

  count = fund.size() / block_size
  var summaries = List<Summary>()
  while summaries.size < count {
    // In the last group, the spare lanes repeat the last block.
    first = summaries.size
    var starts: [Size; lane_count] = [0; lane_count]
    for lane in 0..lane_count { starts[lane] = min(first + lane, count - 1) * block_size }

    for lane, block in kernel.summarize(fund, starts).first_items(count - first) {
      invariant summaries.size == first + lane
      invariant if floats.are_exact() { are_blocks_of(fund, summaries) }

      is_one_era = fund.is_same_era(block.rows.start, block.rows.end - 1)
      summaries.push(if is_one_era { block } else { summary.scan(fund, block.rows) })
    }
  }

  Blocks { fund, summaries }
}

// Joins by halves, so that few of the joins reach across a split or a dividend, where comparing is
// slower.
pub fn Blocks.summarize(self, rows: Stretch) -> Summary {
  claim if floats.are_exact() { result.rows == rows and result.is_true_of(@fund) }

  first = rows.start / block_size
  last = (rows.end - 1) / block_size
  if first == last {
    return if rows.size() == block_size { @summaries[first] } else { summary.scan(@fund, rows) }
  }

  middle = (first + last + 1) / 2 * block_size
  left = @summarize(Stretch { start: rows.start, end: middle })
  summary.join(@fund, left, @summarize(Stretch { start: middle, end: rows.end }))
}

// Returns the first row after `peak`, and before `end`, that's worth as much as the peak was.
pub fn Blocks.recovery(self, peak: Size, end: Size) -> Size? {
  claim if result is some(back) { peak < back < end and @fund.worth(back) >= @fund.worth(peak) }

  claim if floats.are_exact() {
    every row in peak + 1..(result else end) { @fund.worth(row) < @fund.worth(peak) }
  }

  var at: Size = peak + 1
  while at < end {
    // Nothing so far has reached the peak. If a block's high doesn't, none of its rows do.
    invariant every row in peak + 1..at {
      not floats.are_exact() or @fund.worth(row) < @fund.worth(peak)
    }

    starts_block = at % block_size == 0 and at + block_size <= end
    if starts_block and @fund.is_below(@summaries[at / block_size].high, peak) {
      at += block_size
    } else if @fund.is_below(at, peak) {
      at += 1
    } else {
      return at
    }
  }

  none
}
