// Tells a clause's lists apart. Each of its unnumbered paragraphs may lead into a list of its own,
// whose items have the same numbers as the last one's without repeating them.
import ./numbering { Numbering }

// A number is repeated if it's given twice in one series. A part's clauses and their lists are
// all in `main_series`, until a list starts a series of its own, which its sublists share.
pub type Series = Int

pub const main_series = 0

pub type Lists {
  open: List<Series> = [],  // for each open list, outermost first
  latest: Series = main_series,
  // whether an unnumbered paragraph came after the last number
  pub readonly follows_text: Bool = false,
}

pub fn Lists.new() -> Lists { Lists {} }

pub fn Lists.start_clause(edit self) { self = Lists { latest: @latest } }

pub fn Lists.add_unnumbered(edit self) { @follows_text = true }

// Returns the series of the item that `position` has just moved to. `is_introduced` says that it
// comes straight after a colon or its parent's number.
pub fn Lists.add_item(edit self, position: Numbering, is_introduced: Bool) -> Series {
  depth = position.depth()
  if position.is_first_item() and @may_start_series(depth, is_introduced) {
    @latest += 1
    @open.truncate(depth - 1)
    @open.push(@latest)
  } else if depth > @open.size {
    @open.push(@innermost())
  } else {
    @open.truncate(depth)
  }

  @follows_text = false
  @innermost()
}

fn Lists.may_start_series(self, depth: Int, is_introduced: Bool) -> Bool {
  // A later list is numbered under an earlier one of another style. So after "(i)", "The seller
  // shall:" and "(a) deliver:", the (i) of a sublist has the same number as that first one.
  is_sublist_numbered_higher = is_introduced and depth < @open.size and @innermost() != main_series
  @follows_text or is_sublist_numbered_higher
}

fn Lists.innermost(self) -> Series { @open.last() else main_series }
