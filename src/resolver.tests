import ./scanner { Scanner }

fn mention_of(text: Str) -> Mention {
  found = Scanner().scan("see {text}", is_listing: false)
  some(:mention(mention)) = found[1].note else panic("not a mention")
  mention
}

// The body defines Fee and clauses 1 and 2. Annex A, in paragraph 2, defines Site and clause 1.
fn inside_annex() -> Resolver {
  var resolver = Resolver {}
  _ = resolver.glossary.define(["Fee"], "Fee", 1)
  _ = resolver.outline.add_clause("1", 1)
  _ = resolver.outline.add_clause("2", 1)
  resolver.glossary.start_annex("Annex A")
  resolver.outline.start_annex("Annex A")
  _ = resolver.outline.add_annex("Annex A", 2)
  _ = resolver.glossary.define(["Site"], "Site", 2)
  _ = resolver.outline.add_clause("1", 2)
  resolver
}

// Shows each link as the paragraph that it points to.
fn resolved(text: Str) -> Text {
  inside_annex()
    .resolve(text, mention_of(text))
    .map(piece => match piece.note {
      some(:link(Target { paragraph: some(paragraph), .. })) => "{paragraph}"
      some(:fault(fault)) => "[no {fault.name}]"
      else => piece.text
    })
    .join("")
}

expect resolved("Fees for Sites and Change of\nControl") == "1 for 2 and [no Change of Control]"
expect resolved(each("clause 1", "clause 1 of Annex A", "Annex A")) == "2"
expect resolved(each("clause 2", "clause 1 of the Agreement")) == "1"
expect resolved("clause 2 of this Annex") == "[no 2]"
expect resolved("clause 1 of Annex B") == "[no 1 of Annex B]"

fn is_certain(text: Str) -> Bool { inside_annex().find_certain(mention_of(text)) is not none }

expect is_certain(each("Sites", "clause 1", "clause 2 of the Agreement"))
expect not is_certain(each("Fee", "Site Manager", "clause 2", "Annex B"))
