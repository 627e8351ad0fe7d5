// The mentions that couldn't be linked when their paragraphs were returned.
import ./references { Reference }
import ./scanner { Mention }

// An entry is unmarked if it may be ordinary words, as at the start of a sentence. The editor only
// hears of it again if it turns out to use a term.
pub data Entry {
  paragraph: Int,
  piece: Int,
  annex: Text?,
  text: Text,
  mention: Mention,
  is_marked: Bool,
}

// What would settle an entry before its part ends.
pub type Awaited = term(stems: List<Text>) | place(Reference)

// An entry's position is the number of its mark.
pub type Waitlist {
  pub readonly entries: List<Entry> = [],
  pub readonly is_open: List<Bool> = [],
  awaiting: Map<Awaited, List<Int>> = Map(),
  pub readonly part_start: Size = 0,  // the current part's first entry
}
  claim @is_open.size == @entries.size and @part_start <= @entries.size
  claim every entry in @entries { entry.is_marked == entry.mention.needs_target() }
  claim every arrival, marks in @awaiting {
    every mark in marks { @awaits(mark, arrival) }
  }

pub fn Waitlist.new() -> Waitlist { Waitlist {} }

// 1 if the editor is waiting for this mark to be settled, and otherwise 0.
pub spec fn Waitlist.owed(self, mark: Int) -> Int {
  if @is_open.get(mark) == true and @entries.get(mark) is some(entry) and entry.is_marked {
    1
  } else {
    0
  }
}

// Whether an entry is open, and has to be settled by the end of its part.
pub spec fn Waitlist.waits_in_part(self, mark: Int) -> Bool {
  @is_open.get(mark) == true
    and @entries.get(mark) is some(entry)
    and not entry.mention.names_annex()
}

pub spec fn Waitlist.awaits(self, mark: Int, arrival: Awaited) -> Bool {
  @entries.get(mark) is some(entry) and match entry.mention {
    :phrase(phrase) => arrival is :term(stems) and stems == phrase.stems
    :reference(reference) => arrival is :place(place) and place == reference
  }
}

pub fn Waitlist.add(edit self, take entry: Entry) -> Int {
  proved require entry.is_marked == entry.mention.needs_target()
  claim result == old @entries.size
  claim @entries == old @entries + [old entry] and @is_open == old @is_open + [true]

  awaited: Awaited = match entry.mention {
    :phrase(phrase) => :term(phrase.stems)
    :reference(reference) => :place(reference)
  }

  mark = @entries.size
  @awaiting.get_or_insert(awaited, []).push(mark)
  @entries.push(entry)
  @is_open.push(true)
  mark
}

// Closes an entry, and returns false if it was closed already.
pub fn Waitlist.close(edit self, mark: Int) -> Bool { replace(edit @is_open[mark], false) }

// Returns the entries that have waited for this. Those from earlier parts may be closed.
pub fn Waitlist.take_awaiting(edit self, arrival: Awaited) -> List<Int> {
  claim every mark in result { @awaits(mark, arrival) }

  @awaiting.swap_remove(arrival) else []
}

// Returns the current part's entries, apart from those that a later annex could still satisfy.
pub fn Waitlist.due_at_end_of_part(self) -> List<Int> {
  claim every mark in @part_start..@entries.size {
    if @waits_in_part(mark) { result.has(mark) }
  }

  claim every mark in result {
    @entries.get(mark) is some(entry) and not entry.mention.names_annex()
  }

  var marks = List<Int>()
  for mark in @part_start..@entries.size {
    if @entries[mark].mention is not :reference(:annex(_) | :clause(_, :annex(_))) {
      marks.push(mark)
    }
  }

  marks
}

pub fn Waitlist.start_part(edit self) { @part_start = @entries.size }
