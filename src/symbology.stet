// The bar code: which bars and spaces stand for which lot.
//
// A code is a guard, six digits, a check symbol, another guard and an end bar, between two blank
// margins. Widths are in modules, and a module is the width of the narrowest bar.

pub const digit_count = 6
pub const message_size = digit_count + 1
pub const symbols_per_code = message_size + 2
pub const runs_per_symbol = 4
pub const runs_per_code = symbols_per_code * runs_per_symbol + 1
pub const modules_per_symbol = 8

// A margin is printed twice as wide as it has to look, since the curve narrows it most of all.
// No space inside a code is wider than four modules.
pub const printed_margin = 10
pub const min_margin = 5

// The pixels that a code takes at 4 to a module, when it wraps as far as it may.
pub const smallest_code = 256

pub type Lot = Int where 0 <= it <= 999_999

pub fn lot_text(lot: Lot) -> Text { lot.zero_pad(digit_count) }

// Returns none unless it's exactly six digits.
pub fn parse_lot(text: Str) -> Lot? {
  if text.size != digit_count { return none }

  Lot.of(try text.parse_digits(10))
}

// What a symbol stands for. Only a check symbol can be 10.
pub type Value = Int where 0 <= it <= 10

// A lot's digits, and then its check symbol.
pub type Message = [Value; message_size]

// The widths of a symbol's bar, space, bar and space.
pub type Pattern = [u8; runs_per_symbol]

// The first guard is the start pattern. The end bar keeps a code's far end from looking like one.
pub const guard: Pattern = [2, 2, 1, 3]
pub const end_bar: u8 = 3

pub const patterns: [Pattern; 11] = [
  [1, 1, 2, 4],
  [1, 1, 4, 2],
  [2, 1, 1, 4],
  [1, 2, 2, 3],
  [1, 2, 4, 1],
  [1, 3, 2, 2],
  [4, 1, 1, 2],
  [2, 3, 1, 2],
  [1, 4, 2, 1],
  [4, 2, 1, 1],
  [2, 4, 1, 1],
]

// The distances between the leading edges of a symbol's two bars, and between their trailing edges.
// Spreading ink moves like edges alike, so a symbol is recognized by these and not by its widths.
pub data Spans { leading: Int, trailing: Int }

pub fn spans_of(pattern: Pattern) -> Spans {
  Spans { leading: Int(pattern[0]) + pattern[1], trailing: Int(pattern[1]) + pattern[2] }
}

pub fn value_of(spans: Spans) -> Value? {
  Value(try patterns.find_where(pattern => spans_of(pattern) == spans))
}

fn check_symbol(message: Message) -> Value {
  var sum = 0
  for i in 0..digit_count { sum += (i + 1) * message[i] }
  sum % 11
}

pub fn message_for(lot: Lot) -> Message {
  claim lot_of(result) == lot

  var message: Message = [0; message_size], rest = lot
  for i in reverse 0..digit_count {
    message[i] = rest % 10
    rest /= 10
  }

  message[digit_count] = check_symbol(message)
  message
}

spec fn is_valid(m: Message) -> Bool {
  m[6] == (m[0] + 2 * m[1] + 3 * m[2] + 4 * m[3] + 5 * m[4] + 6 * m[5]) % 11
    and every i in 0..6 { m[i] <= 9 }
}

spec fn number_in(m: Message) -> Int {
  100_000 * m[0] + 10_000 * m[1] + 1000 * m[2] + 100 * m[3] + 10 * m[4] + m[5]
}

// Returns none unless the message is six digits and their check symbol.
pub fn lot_of(message: Message) -> Lot? {
  claim (result is not none) == is_valid(message)
  claim if result is some(lot) { lot == number_in(message) }

  if message[digit_count] != check_symbol(message) { return none }

  var lot = 0
  for i in 0..digit_count {
    if message[i] > 9 { return none }
    lot = lot * 10 + message[i]
  }

  lot
}

pub proof fn one_wrong_symbol_is_refused(printed: Message, seen: Message, at: Size) {
  require at < message_size
  require every i in 0..message_size { (seen[i] != printed[i]) == (i == at) }

  claim lot_of(printed) is none or lot_of(seen) is none
}

// The widths of a code's bars and spaces, from its first bar to its last.
pub fn modules_for(message: Message) -> List<u8> {
  var modules = List<u8>()
  modules.extend(guard)
  for value in message { modules.extend(patterns[value]) }
  modules.extend(guard)
  modules.push(end_bar)
  modules
}
