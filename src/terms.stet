// What a set of patterns has to keep to, and how its loss is counted, at every level of the search.
import ./counting { PageCount }
import ./essential { Essential }
import ./memory { Memory }
import ./merging
import ./pattern { Pattern }

// The limit is on the new patterns, and doesn't include the kept ones.
pub data Terms { essential: read Essential, memory: read Memory, limit: Int, kept: [Pattern] = [] }

// A kept pair's pages are lost anyway, so they're free.
pub inline fn Terms.lost_pages(self, patterns: [Pattern], edit work: Int) -> PageCount {
  counting.metered_lost_pages(patterns, @kept, @memory, :indexed, edit work)
}

// The result is still over the limit if essential pages are in the way.
pub inline fn Terms.merge_down(self, take patterns: List<Pattern>) -> List<Pattern> {
  merging.merge_down(patterns, @limit, @essential, @memory)
}
