// What a link can point to, and the notes that say so.

pub type Kind = term | clause | annex

// A definition, a clause or an annex, and the paragraph that it's in. `annex` is none in the body.
pub data Target { kind: Kind, name: Text, annex: Text?, paragraph: Int }

// A term, a clause or an annex that's mentioned, but isn't there.
pub data Fault { kind: Kind, name: Text }

// What the editor is told about a piece of text.
pub type Note =
  | link(Target)
  | pending(Int)  // the number of a mark, which a later message settles
  | fault(Fault)
  | defines(Target)  // If this repeats something, the target is the first one.

// The body, or one annex. The paragraph of its heading tells an annex from another of its name.
pub data Part { annex: Text?, heading: Int }

// `parts` has the part that each paragraph is in.
pub spec fn Target.is_in(self, part: Part, parts: [Part]) -> Bool {
  parts.get(@paragraph) == part and @annex == part.annex
}

pub const body = Part { annex: none, heading: 0 }

// A note in this paragraph only links to a term that's defined in the body, or in the same part.
pub spec fn is_in_scope(note: Note?, paragraph: Int, parts: [Part]) -> Bool {
  if note is some(:link(target)) and target.kind is :term {
    parts.get(paragraph) is some(part) and (target.is_in(body, parts) or target.is_in(part, parts))
  }
}
