// The terms that apply in the current part of a contract, which is the body or one annex.
import ./phrases { Run }
import ./targets { Kind, Note, Target }

// A term's key is the stems of its words.
pub type Glossary {
  pub readonly annex: Text? = none,  // the current part, or none in the body
  pub readonly own: Map<List<Text>, Target> = Map(),
  pub readonly inherited: Map<List<Text>, Target> = Map(),  // the body's, once an annex has begun
  pub readonly known: Map<List<Text>, Target> = Map(),  // from outside the contract, in every part
  longest: Size = 0,
}
  claim every stems, target in @own {
    target.kind is :term
      and not target.is_known()
      and target.annex == @annex
      and stems.size <= @longest
  }
  claim every stems, target in @inherited {
    target.kind is :term
      and not target.is_known()
      and target.annex is none
      and stems.size <= @longest
  }
  claim every stems, target in @known {
    target.is_known()
      and target.annex is none
      and stems.size <= @longest
      and if target.source is none { target.kind is :name } else { target.kind is :term }
  }

pub fn Glossary.new() -> Glossary { Glossary {} }

pub fn Glossary.find(self, stems: [Text]) -> read Target? {
  // No other annex's definition is ever used.
  claim if result is some(target) { target.annex is none or target.annex == @annex }

  // The part's own definition comes before the body's, and either comes before what's known.
  claim result
    == if @own.has(stems) {
      @own.get(stems)
    } else if @inherited.has(stems) {
      @inherited.get(stems)
    } else {
      @known.get(stems)
    }

  // Nothing known takes a use from the contract's own definition.
  claim if @own.has(stems) or @inherited.has(stems) {
    result is some(target) and not target.is_known()
  }

  @own.get(stems) else @inherited.get(stems) else @known.get(stems)
}

// Adds a name, or a term of `source`. A term comes before a name, and otherwise the first wins.
pub fn Glossary.add_known(edit self, stems: [Text], name: Str, source: Frozen<Text>?) {
  spec first = (old @known).get(stems)
  claim @known.get(stems) is some(target)
    and if first is some(kept) and not (kept.kind is :name and source is not none) {
      target == kept
    } else {
      target.name.value == name and target.source == source
    }

  claim every other: List<Text> {
    if other != stems { @known.get(other) == (old @known).get(other) }
  }

  if @known.get(stems) is some(first) and (first.source is not none or source is none) { return }

  @longest = max(@longest, stems.size)
  kind: Kind = if source is none { :name } else { :term }
  @known[stems] = Target { kind, name: Frozen.of(name), annex: none, source, paragraph: none }
}

// Returns the definition that uses will link to, which is the part's first for these stems.
pub fn Glossary.define(edit self, stems: [Text], name: Str, paragraph: Int) -> Target {
  claim @own.get(stems) == result
  claim every key, target in old @own { @own.get(key) == target }

  @longest = max(@longest, stems.size)
  @own.get_or_insert(stems, Target { kind: :term, name: Frozen.of(name), annex: @annex, paragraph })
}

// Leaves just what's known.
pub fn Glossary.forget_definitions(edit self) {
  @own = Map()
  @inherited = Map()
}

pub fn Glossary.start_annex(edit self, name: Str) {
  // Only the body's terms carry over, even from an annex of the same name.
  claim @annex == name and @own.is_empty()
  claim @inherited == if old @annex is none { old @own } else { old @inherited }

  ended = replace(edit @own, Map())
  if @annex is none { @inherited = ended }
  @annex = name
}

// Returns, for each word of a phrase, the term that covers it. Where two terms of the same length
// overlap, the earlier one wins.
pub fn Glossary.cover(self, stems: [Text]) -> List<Run?> {
  claim @is_cover(stems, result)

  // The longest term wins: one only goes unused if it overlaps a chosen one that's longer, or as
  // long and earlier.
  claim every size in 1..=stems.size { @has_tried(stems, result, size, stems.size - size + 1) }

  var cover: List<Run?> = List.filled(stems.size, none)
  for size in reverse 1..min(@longest, stems.size) + 1 {
    for start in 0..stems.size - size + 1 {
      invariant @is_cover(stems, cover) and has_only_winners(cover, size, start)

      // Every longer term has had its turn.
      invariant every done in size + 1..=stems.size {
        @has_tried(stems, cover, done, stems.size - done + 1)
      }

      invariant @has_tried(stems, cover, size, start)

      end = start + size
      if @find(stems[start..end]) is not none { choose_if_free(edit cover, start, end) }
    }
  }

  cover
}

fn choose_if_free(edit cover: List<Run?>, start: Int, end: Int) {
  require 0 <= start < end <= cover.size
  spec is_free = every at in start..end { (old cover)[at] is none }
  claim cover.size == old cover.size
  claim every at, run in cover {
    run == if is_free and start <= at < end { Run { start, end } } else { (old cover)[at] }
  }

  for at in start..end {
    if cover[at] is not none { return }
  }

  for at in start..end { cover[at] = Run { start, end } }
}

// Each chosen run is a whole term, and no two overlap.
pub spec fn Glossary.is_cover(self, stems: [Text], cover: [Run?]) -> Bool {
  cover.size == stems.size and every at, chosen in cover {
    if chosen is some(run) {
      0 <= run.start <= at < run.end <= stems.size
        and @is_term(stems[run.start..run.end])
        and every other in run.start..run.end { cover[other] == chosen }
    }
  }
}

// Each term of this size that starts before `limit` is chosen, or overlaps one that beats it.
pub spec fn Glossary.has_tried(self, stems: [Text], cover: [Run?], size: Int, limit: Int) -> Bool {
  every start in 0..limit {
    if 0 < size and start + size <= stems.size and @is_term(stems[start..start + size]) {
      any at in start..start + size {
        at < cover.size and cover[at] is some(run) and run.is_no_worse_than(size, start)
      }
    }
  }
}

// If this links to a term, it's one that applies here.
pub spec fn Glossary.allows(self, note: Note?) -> Bool {
  if note is some(:link(target)) and target.kind is :term and not target.is_known() {
    (any _, own in @own { own == target }) or any _, inherited in @inherited { inherited == target }
  }
}

pub spec fn Glossary.without_definitions(self) -> Glossary {
  Glossary { ..self, own: Map(), inherited: Map() }
}

pub spec fn Glossary.is_term(self, stems: [Text]) -> Bool {
  @own.has(stems) or @inherited.has(stems) or @known.has(stems)
}

spec fn has_only_winners(cover: [Run?], size: Int, start: Int) -> Bool {
  every chosen in cover {
    if chosen is some(run) { run.is_no_worse_than(size, start) }
  }
}
