test "a noun and its plural have one stem" {
  pairs = """
    Fee/Fees Party/Parties Day/Days Cookie/Cookies Process/Processes Loss/Losses Bonus/Bonuses
    Expense/Expenses Licence/Licences Tax/Taxes Breach/Breaches Tranche/Tranches Cargo/Cargoes
    Menu/Menus Gas/Gases SLA/SLAs Person/People Person/Persons Grandchild/Grandchildren
    Chairman/Chairmen Specimen/Specimens Index/Indices Index/Indexes Analysis/Analyses
    Addendum/Addenda Criterion/Criteria Half/Halves Café/Cafés Life/Lives Olive/Olives
    """
  for pair in pairs.words() {
    forms = pair.split('/').list()
    expect stem(forms[0]) == stem(forms[1])
  }
}

test "different words have different stems" {
  words = """
    Employee Employer Licence Licensee Lease Less Lessee Plan Plane Rate Rat Fee FEE PO POS Part Party
    """.words()
    .list()
  expect Set.of(words.map(stem)).size == words.size
}

expect stem("To\u{308}o\u{308}") == stem("Töö")
expect stem("Sup\u{ad}pliers") == stem("Supplier")
