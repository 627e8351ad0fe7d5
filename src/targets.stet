// What a link can point to, and the notes that say so.

// A `name` is one that the editor says needs no definition.
pub type Kind = term | clause | annex | name

// A definition, a clause or an annex, and the paragraph that it's in. `annex` is none in the body.
// What's known from outside the contract has no paragraph. It's a name, or a term of a `source`.
// Its name and its source may be far longer than a use of it, so all its links share them.
pub data Target {
  kind: Kind,
  name: Frozen<Text>,
  annex: Text?,
  source: Frozen<Text>? = none,
  paragraph: Int?,
}

pub fn Target.is_known(self) -> Bool { @paragraph is none }

// A term, a clause or an annex that's mentioned, but isn't there.
pub data Fault { kind: Kind, name: Text }

// What the editor is told about a piece of text.
pub type Note =
  | link(Target)
  | pending(Int)  // the number of a mark, which a later message settles
  | fault(Fault)
  | defines(Target)  // If this repeats something, the target is the first one.

// The body, or one annex. The paragraph of its heading tells an annex from another of its name.
pub data Part { annex: Text?, heading: Int }

// `parts` has the part that each paragraph is in.
pub spec fn Target.is_in(self, part: Part, parts: [Part]) -> Bool {
  @paragraph is some(paragraph) and parts.get(paragraph) == part and @annex == part.annex
}

pub const body = Part { annex: none, heading: 0 }

// A note in this paragraph only links to a term that's known, or defined in the body or in the same
// part.
pub spec fn is_in_scope(note: Note?, paragraph: Int, parts: [Part]) -> Bool {
  if note is some(:link(target)) and target.kind is :term and not target.is_known() {
    parts.get(paragraph) is some(part) and (target.is_in(body, parts) or target.is_in(part, parts))
  }
}
