// What a link can point to, and the notes that say so.

pub type Kind = term | clause | annex

// A definition, a clause or an annex, and the paragraph that it's in. `annex` is none in the body.
pub data Target { kind: Kind, name: Text, annex: Text?, paragraph: Int }

// A term, a clause or an annex that's mentioned, but isn't there.
pub data Fault { kind: Kind, name: Text }

// What the editor is told about a piece of text.
pub type Note =
  | link(Target)
  | pending(Int)  // the number of a mark, which a later message settles
  | fault(Fault)
  | defines(Target)  // If this repeats something, the target is the first one.

// A note in this part doesn't link to a term of some other annex.
pub spec fn is_in_scope(note: Note?, annex: Text?) -> Bool {
  if note is some(:link(target)) and target.kind is :term {
    target.annex is none or target.annex == annex
  }
}
