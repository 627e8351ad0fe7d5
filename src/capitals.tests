import ./numbering { Numbering }
import ./rewrites { Rewritten }

fn unexplained(text: Str) -> Text {
  Rewritten { heading, tokens: found } = rewrites.paragraph(text, Numbering())
  flags = explained(found, heading)
  var words = List<Str>()
  for at, token in found {
    if token.has_capital() and not flags[at] { words.push(token.text) }
  }

  words.join(" ")
}

expect unexplained("Payment is due on Delivery. “Interest runs on Fees.”") == "Delivery Fees"
expect unexplained("9. Limitation of Liability") == ""
expect unexplained("Annex A: Price List") == ""
expect unexplained("Annex 1 to this Supply Contract No. 15: Price List\nIt has Fees.") == "Fees"
expect unexplained("Annex 1 to the Supply Contract applies.") == "Supply Contract"
expect unexplained("4.1 Late Payment. Interest runs on Fees.") == "Fees"
expect unexplained("4.1 Late Payment\nInterest runs on\nFees.") == "Fees"
expect unexplained("(a) Confidential Information") == "Information"
expect unexplained("4.1.1 the Hardware") == "Hardware"
expect unexplained("It is sold AS IS, WITHOUT WARRANTY, under the SLA and DPA.") == "SLA DPA"
expect unexplained("Pay the Fees.") == "Fees"
expect unexplained("Scope of the Work") == ""
