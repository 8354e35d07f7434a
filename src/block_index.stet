// Counts a pattern's pages among thousands of blocks, quickly enough for every step of the search.
//
// The blocks are stored by columns, as a sample's pages are. Each word is for blocks of one size,
// and a pattern has the same number of pages in each of those that it overlaps.
import ./bit_tricks { each_bit }
import ./blocks { Blocks }
import ./counting { PageCount }
import ./pattern { Pattern, page_bits }

const row_size = 32

type Row = [u64; row_size]

// A row of words, with up to 64 blocks in each.
data Panel {
  wildcards: Row = [0; row_size],
  everything: Row = [0; row_size],

  // having[bit][value] has the blocks in which that bit can have that value.
  having: [[Row; 2]; page_bits] = [[[0; row_size]; 2]; page_bits],
}

pub type BlockIndex {
  span: Pattern,  // This covers all the blocks.
  panels: List<Panel>,
}

pub fn BlockIndex.new(blocks: Blocks) -> BlockIndex {
  var span = Pattern.only(0), panels = List<Panel>(), word_count = 0
  for block in blocks.list { span = span.merged(block) }
  for _, alike in blocks.list.group_by(block => block.wildcards()) {
    for word in alike.chunks(64) {
      if word_count % row_size == 0 { panels.push(Panel {}) }
      panels[panels.size - 1].fill(word_count % row_size, word)
      word_count += 1
    }
  }

  BlockIndex { span, panels }
}

fn Panel.fill(edit self, k: Int, alike: [Pattern]) {
  @wildcards[k] = alike[0].wildcards()
  for place, block in alike {
    flag = u64(1) << place
    @everything[k] |= flag
    for bit in 0..page_bits {
      @having[bit][Int((block.first >> bit) & 1)][k] |= flag
      @having[bit][Int((block.last >> bit) & 1)][k] |= flag
    }
  }
}

// The time for a count is proportional to this.
pub fn BlockIndex.panel_count(self) -> Size { @panels.size }

pub simd fn BlockIndex.pages_in(self, pattern: Pattern) -> PageCount {
  if not pattern.overlaps(@span) { return 0 }

  var total: u64 = 0
  for panel in @panels {
    var near = panel.everything
    each_bit(@span.wildcards() & ~pattern.wildcards(), bit => {
      value = Int((pattern.first >> bit) & 1)
      for k in 0..row_size { near[k] &= panel.having[bit][value][k] }
    })

    // The blocks don't overlap, so this can't wrap. A guard would keep it from being vectorized.
    for k in 0..row_size {
      total +%= u64(near[k].count_ones()) << (pattern.wildcards() & panel.wildcards[k]).count_ones()
    }
  }

  Int(total)
}
