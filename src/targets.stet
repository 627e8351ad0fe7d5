// What a link can point to.

pub type Kind = term | clause | annex

// A definition, a clause or an annex, and the paragraph that it's in. `annex` is none in the body.
pub data Target { kind: Kind, name: Text, annex: Text?, paragraph: Int }
