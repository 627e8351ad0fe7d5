import ./editor { findings_of }

// Each entry has the forms of one word.
const entries = """
  Fee/Fees Party/Parties Day/Days Cookie/Cookies Process/Processes Loss/Losses Bonus/Bonuses
  Expense/Expenses Licence/Licences Tax/Taxes Breach/Breaches Tranche/Tranches Cargo/Cargoes
  Menu/Menus SLA/SLAs Person/People/Persons Grandchild/Grandchildren
  Chairman/Chairmen Specimen/Specimens Index/Indices/Indexes Analysis/Analyses
  Addendum/Addenda Criterion/Criteria Half/Halves Café/Cafés Life/Lives Olive/Olives
  Diagnosis/Diagnoses Hypothesis/Hypotheses Synopsis/Synopses Knife/Knives Midwife/Midwives
  Calf/Calves Quiz/Quizzes Curriculum/Curricula Consortium/Consortia/Consortiums
  Employee Employer Licensee Lease/Leases Less Lessee Plan Plane Rate Rat Part Case/Cases
  Us Use/Uses Do Dose/Doses Plea/Pleas Please Lap/Laps Lapse/Lapses Clean Cleanse/Cleanses
  Par Parse/Parses Pro Prose Corp Corpse/Corpses Diver/Divers Diverse
  PO POS H HSE HTTP HTTPS
  """

// In capitals, a word as short as "GAS" or "POS" can't be told from an abbreviation.
const entries_as_written = "Gas/Gases FEE NDA/NDAs IFRS/IFRSs SMS/SMSs QA/QAs"

fn expect_one_stem_each(text: Str) {
  var entry_of = Map<Text, Text>()
  for entry in text.words() {
    for form in entry.split('/') {
      expect stem(form) == stem(entry.cut('/').0)
      expect entry_of.get_or_insert(stem(form), entry) == entry
    }
  }
}

test "two words share a stem just if they're forms of one noun" {
  expect_one_stem_each("{entries} {entries_as_written}")
}

test "two words in capitals share a stem just if they're forms of one noun" {
  expect_one_stem_each(unicode.upper(entries))
}

expect stem("To\u{308}o\u{308}") == stem("Töö")
expect stem("Sup\u{ad}pliers") == stem("Supplier")

test "'Use' and 'Us' are two terms" {
  expect findings_of(`"Us" means the seller / "Use" means running it / tell Us of any Use`) == []
}

test "a term's plural is a use, in capitals or irregular" {
  expect findings_of(`"PARTY" and "Diagnosis" mean this / the PARTIES keep the Diagnoses`) == []
}
