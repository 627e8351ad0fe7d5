// Follows nested clause numbers, so that "(ii)" after "4.2", "(a)" and "(i)" is clause 4.2(a)(ii).

// Anything longer isn't read as a clause number or a label. A number is repeated in every item
// under it, so this keeps replies in proportion to requests.
pub const max_number_size = 64

pub type Numbering {
  decimal: Text = "",      // such as "4.2", or empty before the first numbered clause
  items: List<Item> = [],  // the open lists under it, outermost first
}

type Style = letter | roman | capital_letter | capital_roman | digits

// `position` counts from 1, so it's 2 for both (b) and (ii).
type Item { label: Text, style: Style, position: Int }

pub fn Numbering.new() -> Numbering { Numbering {} }

// The full number of the current clause.
pub fn Numbering.number(self) -> Text { @decimal + @items.map(item => "({item.label})").join("") }

// Returns "II" anywhere in Section 2.1.
pub fn Numbering.article(self) -> Text? {
  (main, some(_)) = @decimal.cut('.') else return none
  value = try main.to_int()
  if 1 <= value <= roman_values.size { roman_values.key_at(value - 1).upper_ascii() } else { none }
}

// How many lists are open, which is 2 at 4.2(a)(ii).
pub fn Numbering.depth(self) -> Size { @items.size }

// Returns true at an item such as (a) or (1), and at an (i) that's a numeral.
pub fn Numbering.is_first_item(self) -> Bool { @items.last()?.position == 1 }

pub fn Numbering.start_clause(edit self, decimal: Str) {
  @decimal = decimal
  @items.clear()
}

// Returns true for "5" anywhere in clause 4, and for "1" at the start.
pub fn Numbering.is_next_main_clause(self, decimal: Str) -> Bool {
  number = decimal.to_int() else return false
  if @decimal.is_empty() {
    number == 1
  } else {
    number > 0 and @decimal.cut('.').0.to_int() == number - 1
  }
}

// `is_introduced` says that the text before the label ends with a colon, which is all that tells a
// list's first (i) from the letter after (h). `may_restart` says that an open list could start
// again here.
pub fn Numbering.start_item(edit self, label: Str, is_introduced: Bool, may_restart: Bool = false) {
  item = @likeliest(label, is_introduced, may_restart)
  @move_to(@depth_of(item.style) else @items.size, item)
}

// Goes one level down whatever the label's style, as a written number such as 4(a)(b) says to.
pub fn Numbering.start_subitem(edit self, label: Str) {
  @items.push(
    readings(label).min_by(item => item.position) else panic("callers test is_label first")
  )
}

// Moves to an item that an open list has already reached. Returns false if none has.
pub fn Numbering.move_back_to(edit self, label: Str) -> Bool {
  for depth in reverse 0..@items.size {
    if reading_in(label, @items[depth].style) is some(item)
        and item.position <= @items[depth].position {
      @move_to(depth, item)
      return true
    }
  }

  false
}

// Moves to the nearest item that could be cited beside this one, like the (i) of "4(g) to (i)".
pub fn Numbering.move_beside(edit self, label: Str) {
  var moves = List<Move>()
  for depth, open in @items {
    for before in readings(open.label) {
      item = reading_in(label, before.style) else continue
      distance = (item.position - before.position - 1).abs()
      moves.push(Move { depth, item, changes_style: item.style != open.style, distance })
    }
  }

  if moves.min_by(move => (move.changes_style, move.distance, -move.depth)) is some(best) {
    @move_to(best.depth, best.item)
  } else {
    @start_subitem(label)
  }
}

// In "4(i) and (j)", the (j) changes the list's style from numerals to letters.
type Move { depth: Size, item: Item, changes_style: Bool, distance: Int }

fn Numbering.move_to(edit self, depth: Size, take item: Item) {
  @items.truncate(depth)
  @items.push(item)
}

fn Numbering.depth_of(self, style: Style) -> Size? {
  @items.find_where(item => item.style == style)
}

// A label such as (c), (i) or (v) could be a letter or a numeral. This takes the one that's nearest
// to what would come next, and in a tie, the deeper of the open lists.
fn Numbering.likeliest(self, label: Str, is_introduced: Bool, may_restart: Bool) -> Item {
  readings(label).min_by(item => match @depth_of(item.style) {
    some(depth) if not (may_restart and item.position == 1) =>
      ((item.position - @items[depth].position - 1).abs(), -depth)
    else => (item.position - 1, if is_introduced { -@items.size } else { 1 })
  }) else panic("callers test is_label first")
}

// Returns true for a number such as 4, 4.2.1 or 12A, but not for a year, a date or an amount.
pub fn is_decimal(text: Str) -> Bool {
  text.size <= max_number_size and text.split('.').all(part => {
    digits = part.bytes.find_where(byte => not byte.is_digit()) else part.size
    1 <= digits <= 3
      and (digits == part.size or digits == part.size - 1 and part[digits].is_letter())
  })
}

// Returns true for what can be between an item's brackets.
pub fn is_label(text: Str) -> Bool { not readings(text).is_empty() }

pub fn is_capital_roman(text: Str) -> Bool {
  readings(text).any(item => item.style is :capital_roman)
}

fn reading_in(label: Str, style: Style) -> Item? {
  readings(label).first_where(item => item.style == style)
}

fn readings(label: Str) -> List<Item> {
  if label.size > max_number_size { return [] }
  if label.size <= 3 and label.parse_digits(10) is some(position) {
    return [Item { label, style: :digits, position }]
  }

  lower = label.lower_ascii()
  is_capital = label != lower
  if is_capital and label != label.upper_ascii() { return [] }

  var found = List<Item>()
  if letter_position(lower) is some(position) {
    found.push(Item { label, style: if is_capital { :capital_letter } else { :letter }, position })
  }

  if roman_values.get(lower) is some(position) {
    found.push(Item { label, style: if is_capital { :capital_roman } else { :roman }, position })
  }

  found
}

// After (z), contracts go on with (aa), (bb) and so on.
fn letter_position(label: Str) -> Int? {
  letter = try label.get(0)
  if not letter.is_letter() or label.bytes.any(other => other != letter) { return none }
  26 * (label.size - 1) + Int(letter - 'a') + 1
}

const roman_values: Map<Text, Int> = numerals_below_100()

fn numerals_below_100() -> Map<Text, Int> {
  tens = ["", "x", "xx", "xxx", "xl", "l", "lx", "lxx", "lxxx", "xc"]
  units = ["", "i", "ii", "iii", "iv", "v", "vi", "vii", "viii", "ix"]
  var values = Map<Text, Int>()
  for value in 1..100 { values[tens[value / 10] + units[value % 10]] = value }
  values
}
