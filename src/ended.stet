// How the phrases of the parts that have ended were settled. That can't be taken back, so this says
// which names it's too late to know.
import ./glossary { Glossary }
import ./phrases { Phrase, Run }

pub type Ended {
  pub readonly plain: List<Int> = [],  // the entries that got no message, and can still be linked
  uses: Set<Use> = Set(),
  linked_names: Set<List<Text>> = Set(),  // the mere names that have a link

  // A phrase has too many runs of words to list. So each of its words is filed under the first few
  // stems from there on, and at first under none. When a name meets a crowd of words, they move on
  // by a stem, and `unbeaten` gets the stems that they leave if those would have been linked.
  starts: Map<List<Text>, List<Start>> = Map(),
  unbeaten: Set<List<Text>> = Set(),
}

// A phrase, and for each of its words, the term that covers it.
type Use { stems: List<Text>, cover: List<Run?> }

// A position in `uses`, and one of that phrase's words.
type Start { use: Int, word: Int }

pub fn Ended.new() -> Ended { Ended {} }

// Records a phrase that's being settled by `glossary`.
pub fn Ended.add(edit self, mark: Int, phrase: Phrase, glossary: Glossary) {
  stems = phrase.stems
  cover = glossary.cover(stems)
  if not phrase.needs_term() and cover.all(chosen => chosen is none) {
    @plain.push(mark)
    return
  }

  for word, chosen in cover {
    if chosen is some(run) and run.start == word {
      term = stems[run.start..run.end]
      if glossary.find(term)?.kind is some(:name) { @linked_names.put(term) }
    }
  }

  if not @uses.add(Use { stems, cover }) { return }
  edit starts = @starts.get_or_insert([], [])
  for word in 0..stems.size { starts.push(Start { use: @uses.size - 1, word }) }
}

// Whether any phrase would have been settled differently, had this name or source's term been
// known. Searching a `crowd` again and again would take quadratic time, and moving fewer too much
// memory.
pub fn Ended.is_too_late_for(edit self, stems: [Text], has_source: Bool, crowd: Int = 32) -> Bool {
  for size in 0..=stems.size {
    starts = @starts.get(stems[..size]) else continue
    if starts.size >= crowd {
      @move_on(stems[..size])
    } else if starts.any(start => @uses.key_at(start.use).would_link(stems, start.word)) {
      return true
    }
  }

  @unbeaten.has(stems) or has_source and @linked_names.has(stems)
}

fn Ended.move_on(edit self, stems: [Text]) {
  for start in @starts.swap_remove(stems) else [] {
    use = @uses.key_at(start.use)
    if use.would_link(stems, start.word) { @unbeaten.put(stems) }
    end = start.word + stems.size + 1
    if end <= use.stems.size {
      @starts.get_or_insert(use.stems[start.word..end], []).push(start)
    }
  }
}

// Whether the words from `start` on spell `stems`, and overlap no term that would have won.
fn Use.would_link(self, stems: [Text], start: Int) -> Bool {
  end = start + stems.size
  end <= @stems.size and @stems[start..end] == stems and @cover[start..end].all(chosen => {
    term = chosen else return true
    term.end - term.start < stems.size or term.end - term.start == stems.size and start < term.start
  })
}
