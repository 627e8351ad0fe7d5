// Whole drafts whose wording is easy to misread.
import ./editor { Editor, stream }

// The paragraphs have " / " between them.
fn closed(draft: Str) -> Editor { stream(draft.split_text(" / ").list()).1 }

test "a number's own dot hides nothing of its reference" {
  editor = closed(
    "1.1. The buyer pays: / (a) rent."
      + " / 1.2. The rates in clause 1.1. of Annex A apply. Clauses 1.1., 1.2. and 1.9. survive."
      + " Clause 1.1.(b) applies."
      + " / 1.3. See clause 1.1. (Rates) of Annex A. Clauses 1.2.-1.8. survive."
      + " See § 1. of the Companies Act."
      + " / 1.4. See clause 1.1. (c) The seller agrees. See clause 1.1. In Annex A it differs."
      + " / Annex A / 1.1. Rates"
  )
  expect editor.shown()[2..5] == [
    "1.2. The rates in [clause 1.1>7]. of [Annex A>6] apply."
      + " [Clauses 1.1>1]., [1.2>3]. and [1.9!]. survive. [Clause 1.1.(b)!] applies.",
    "1.3. See [clause 1.1>7]. (Rates) of [Annex A>6]. [Clauses 1.2>3].-[1.8!]. survive."
      + " See § 1. of the Companies Act.",
    "1.4. See [clause 1.1>1]. (c) The seller agrees."
      + " See [clause 1.1>1]. In [Annex A>6] it differs.",
  ]
  expect editor.findings() == [
    "missing clause 1.9 in the body [3]",
    "missing clause 1.1(b) in the body [3]",
    "missing clause 1.8 in the body [4]",
  ]
}
