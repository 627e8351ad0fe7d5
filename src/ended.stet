// How the phrases of the parts that have ended were settled. That can't be taken back, so this says
// which names it's too late to know.
import ./glossary { Glossary }
import ./phrases { Phrase, Run }

pub type Ended {
  pub readonly plain: List<Int> = [],  // the entries that got no message, and can still be linked
  uses: Set<Use> = Set(),
  linked_names: Set<List<Text>> = Set(),  // the mere names that have a link

  // The words that would have been linked, had they been known. A phrase has too many runs of words
  // to list, so each of its words is filed under the stems that it's known to start, and only moves
  // on a word when a name starts that way too. Those that it passes go in `unbeaten`.
  starts: Map<List<Text>, List<Start>> = Map(),
  unbeaten: Set<List<Text>> = Set(),
}

// A phrase, and for each of its words, the term that covers it.
type Use { stems: List<Text>, cover: List<Run?> }

// A position in `uses`, and one of that phrase's words.
type Start { use: Int, word: Int }

pub fn Ended.new() -> Ended { Ended {} }

// Records a phrase that's being settled by `glossary`.
pub fn Ended.add(edit self, mark: Int, phrase: Phrase, glossary: Glossary) {
  stems = phrase.stems
  cover = glossary.cover(stems)
  if not phrase.needs_term() and cover.all(chosen => chosen is none) {
    @plain.push(mark)
    return
  }

  for word, chosen in cover {
    if chosen is some(run) and run.start == word {
      term = stems[run.start..run.end]
      if glossary.find(term)?.kind is some(:name) { @linked_names.put(term) }
    }
  }

  if not @uses.add(Use { stems, cover }) { return }
  for word in 0..stems.size {
    @starts.get_or_insert(stems[word..word + 1], []).push(Start { use: @uses.size - 1, word })
  }
}

// Whether any phrase would have been settled differently, had this name or source's term been
// known.
pub fn Ended.is_too_late_for(edit self, stems: [Text], has_source: Bool) -> Bool {
  for size in 1..=stems.size { @move_on(stems[..size]) }
  @unbeaten.has(stems) or has_source and @linked_names.has(stems)
}

fn Ended.move_on(edit self, stems: [Text]) {
  starts = @starts.swap_remove(stems) else return
  for start in starts {
    use = @uses.key_at(start.use)
    run = Run { start: start.word, end: start.word + stems.size }
    if not use.beats(run) { @unbeaten.put(stems) }
    if run.end < use.stems.size {
      @starts.get_or_insert(use.stems[run.start..run.end + 1], []).push(start)
    }
  }
}

// Whether a term covers just these words, or overlaps them and is longer, or as long and earlier.
fn Use.beats(self, run: Run) -> Bool {
  @cover[run.start..run.end].any(chosen => {
    chosen is some(other)
      and (other.end - other.start, run.start) >= (run.end - run.start, other.start)
  })
}
