// How the phrases of the parts that have ended were settled. That can't be taken back, so this says
// which names it's too late to know.
import ./glossary { Glossary }
import ./phrases { Phrase, Run }

pub type Ended {
  pub readonly plain: List<Int> = [],  // the entries that got no message, and can still be linked
  uses: Set<Use> = Set(),
  linked_names: Set<List<Text>> = Set(),  // the mere names that have a link

  // A phrase has too many runs of words to list. So each of its words is filed under the first few
  // stems from there on, and at first under none. When a name meets a crowd of words, they move on
  // by a stem, and `unbeaten` gets the stems that they leave if those would have been linked.
  starts: Map<List<Text>, List<Start>> = Map(),
  unbeaten: Set<List<Text>> = Set(),
}
  claim every stems in @unbeaten { would_any_win(@uses, stems) }
  claim every stems, starts in @starts {
    every start in starts { spells(@uses, start, stems) }
  }
  claim every start: Start, stems: List<Text> {
    if would_win(@uses, start, stems) {
      @unbeaten.has(stems) or any size in 0..=stems.size { is_filed(@starts, start, stems[..size]) }
    }
  }

// A phrase, and for each of its words, the term that covers it.
type Use { stems: List<Text>, cover: List<Run?> } where stems.size == cover.size

// A position in `uses`, and one of that phrase's words.
type Start { use: Int, word: Int }

pub fn Ended.new() -> Ended { Ended {} }

// Records a phrase that's being settled by `glossary`.
pub fn Ended.add(edit self, mark: Int, phrase: Phrase, glossary: Glossary) {
  claim @has_recorded(mark, phrase, glossary) and @keeps_records_of(old self)

  // It's only left to what's known if it needs no term, and none of its words spell one.
  claim @plain == old @plain
    or @plain == old @plain + [mark] and not phrase.needs_term() and every run: Run {
      if phrase.has(run) { not glossary.is_term(phrase.stems[run.start..run.end]) }
    }

  stems = phrase.stems
  cover = glossary.cover(stems)
  if not phrase.needs_term() and cover.all(chosen => chosen is none) {
    prove every run: Run {
      if phrase.has(run) { not glossary.is_term(stems[run.start..run.end]) }
    } by {
      prove if phrase.has(run) {
        glossary.has_tried(
          stems,
          cover,
          run.end - run.start,
          stems.size - (run.end - run.start) + 1,
        )
      }
    }

    @plain.push(mark)
    return
  }

  for word, chosen in cover {
    invariant every name in old @linked_names { @linked_names.has(name) }
    invariant every at in 0..word {
      if cover[at] is some(run) and run.start == at {
        has_any_name(@linked_names, stems[run.start..run.end], glossary)
      }
    }

    if chosen is some(run) and run.start == word {
      term = stems[run.start..run.end]
      if glossary.find(term)?.kind is some(:name) { @linked_names.put(term) }
    }
  }

  if not @uses.add(Use { stems, cover }) { return }
  added = List.filled_by(stems.size, word => Start { use: @uses.size - 1, word })
  @starts.get_or_insert([], []).extend(added)

  prove every start: Start, name: List<Text> {
    if would_win(@uses, start, name) {
      if start.use == @uses.size - 1 {
        added[start.word] == start and is_filed(@starts, start, name[..0])
      } else {
        would_win(old @uses, start, name)
      }
    }
  }

  prove every start: Start, key: List<Text> {
    if is_filed(old @starts, start, key) { is_filed(@starts, start, key) }
  }
}

// Whether any phrase would have been settled differently, had this name or source's term been
// known. Searching a `crowd` again and again would take quadratic time, and moving fewer too much
// memory.
pub fn Ended.is_too_late_for(edit self, stems: [Text], has_source: Bool, crowd: Int = 32) -> Bool {
  claim result == (old self).would_change(stems, has_source)
  claim identical(@uses, old @uses) and identical(@linked_names, old @linked_names)

  for size in 0..stems.size + 1 {
    invariant every start: Start {
      if would_win(@uses, start, stems) {
        every done in 0..size { not is_filed(@starts, start, stems[..done]) }
      }
    }

    starts = @starts.get(stems[..size]) else continue
    if starts.size >= crowd {
      @move_on(stems[..size])
    } else if starts.any(start => @uses.key_at(start.use).would_link(stems, start.word)) {
      return true
    }
  }

  @unbeaten.has(stems) or has_source and @linked_names.has(stems)
}

fn Ended.move_on(edit self, stems: [Text]) {
  claim every start: Start, key: List<Text> {
    if key.size <= stems.size and is_filed(@starts, start, key) {
      key != stems and is_filed(old @starts, start, key)
    }
  }

  crowd = @starts.swap_remove(stems) else []
  for at, start in crowd {
    // No word is lost on the way.
    invariant every other: Start, key: List<Text> {
      if key != stems and is_filed(old @starts, other, key) { is_filed(@starts, other, key) }
    }

    invariant every key in old @unbeaten { @unbeaten.has(key) }
    invariant every done in crowd[..at] {
      (not would_win(@uses, done, stems) or @unbeaten.has(stems)) and every key: List<Text> {
        if key.size == stems.size + 1 and spells(@uses, done, key) { is_filed(@starts, done, key) }
      }
    }

    use = @uses.key_at(start.use)
    if use.would_link(stems, start.word) { @unbeaten.put(stems) }
    end = start.word + stems.size + 1
    if end <= use.stems.size {
      @starts.get_or_insert(use.stems[start.word..end], []).push(start)
    }
  }

  // A word that was in the crowd is now a stem further on its way.
  prove every start: Start, name: List<Text> {
    if would_win(@uses, start, name)
        and name.size > stems.size
        and name[..stems.size] == stems
        and crowd.has(start) {
      is_filed(@starts, start, name[..stems.size + 1])
    }
  }
}

// Whether the words from `start` on spell `stems`, and overlap no term that would have won.
fn Use.would_link(self, stems: [Text], start: Int) -> Bool {
  end = start + stems.size
  end <= @stems.size and @stems[start..end] == stems and @cover[start..end].all(chosen => {
    term = chosen else return true
    term.end - term.start < stems.size or term.end - term.start == stems.size and start < term.start
  })
}

// Unless it was left plain, the phrase is kept with the terms that win in it, and its linked names.
pub spec fn Ended.has_recorded(self, mark: Int, phrase: Phrase, glossary: Glossary) -> Bool {
  @plain.has(mark) or any use in @uses {
    use.stems == phrase.stems
      and glossary.is_cover(use.stems, use.cover)
      and (every size in 1..=use.stems.size {
        glossary.has_tried(use.stems, use.cover, size, use.stems.size - size + 1)
      })
      and every chosen in use.cover {
        if chosen is some(run) {
          has_any_name(@linked_names, use.stems[run.start..run.end], glossary)
        }
      }
  }
}

spec fn has_any_name(names: Set<List<Text>>, stems: [Text], glossary: Glossary) -> Bool {
  if glossary.find(stems) is some(target) and target.kind is :name { names.has(stems) }
}

pub spec fn Ended.keeps_records_of(self, earlier: Ended) -> Bool {
  (every mark in earlier.plain { @plain.has(mark) })
    and (every use in earlier.uses { @uses.has(use) })
    and every name in earlier.linked_names { @linked_names.has(name) }
}

// The stems would have won some words, or a source would have taken a name's link.
pub spec fn Ended.would_change(self, stems: [Text], has_source: Bool) -> Bool {
  would_any_win(@uses, stems) or has_source and @linked_names.has(stems)
}

spec fn would_any_win(uses: Set<Use>, stems: [Text]) -> Bool {
  any start: Start { would_win(uses, start, stems) }
}

// The words from `start` on spell `stems`, and overlap no link that's longer, or as long and no
// later.
spec fn would_win(uses: Set<Use>, start: Start, stems: [Text]) -> Bool {
  spells(uses, start, stems) and every at in start.word..start.word + stems.size {
    if uses.key_at(start.use).cover[at] is some(run) {
      not run.is_no_worse_than(stems.size, start.word)
    }
  }
}

spec fn spells(uses: Set<Use>, start: Start, stems: [Text]) -> Bool {
  0 <= start.use < uses.size
    and 0 <= start.word < uses.key_at(start.use).stems.size
    and start.word + stems.size <= uses.key_at(start.use).stems.size
    and uses.key_at(start.use).stems[start.word..start.word + stems.size] == stems
}

spec fn is_filed(starts: Map<List<Text>, List<Start>>, start: Start, stems: [Text]) -> Bool {
  starts.get(stems) is some(filed) and filed.has(start)
}
