// Rounds and other inputs that the tests of several modules share.
import big { Integer }
import unicode
import ./fraction { Fraction }
import ./terms { Amount, Dollars, Holder, Investor, Note, Percent, ShareCount, Terms }

// Its cap and its discount tie at a valuation of $5,000,000.
pub const angel = Note { name: "Angel", amount: 500_000, discount_percent: 20, cap: 4_000_000 }

// The investor gets 20%, the pool 10%, Angel 10% by its cap and Uncle 5% by its discount. That
// leaves 55% for 5,500,000 shares, so a share costs exactly $1.
pub const dollar_round = Terms {
  pre_money: 8_000_000,
  investor: Investor { name: "Fund", amount: 2_000_000 },
  pool_percent: 10,
  holders: [Holder { name: "Ada", shares: 3_000_000 }, Holder { name: "Ben", shares: 2_500_000 }],
  notes: [angel, Note { name: "Uncle", amount: 400_000, discount_percent: 20, cap: 9_000_000 }],
}

// README.md's two rounds.
pub const seed_source: Str = embed "../examples/seed.json"
const safe_source: Str = embed "../examples/safe.json"

pub const seed_round = read_example(seed_source)
pub const safe_round = read_example(safe_source)

fn read_example(source: Str) -> Terms {
  terms.parse(source) catch e { panic("{e}") }
}

pub fn seed_with_shares(ada: ShareCount, ben: ShareCount) -> Terms {
  Terms {
    ..seed_round,
    holders: [Holder { name: "Ada", shares: ada }, Holder { name: "Ben", shares: ben }],
  }
}

pub fn cents(dollars: Amount) -> Integer { Integer.from_int(dollars.units) }

pub fn over(numerator: Int, denominator: Int) -> Fraction {
  Fraction(Integer.from_int(numerator), Integer.from_int(denominator))
}

// Every character in one of Unicode's categories, such as "Cc".
pub fn chars_in(category: Str) -> List<Char> {
  ranges = unicode.category_ranges(category) else panic("no category {category}")
  var chars = List<Char>()
  for range in ranges.chunks(2) {
    for code in range[0]..=range[1] { chars.push(Char.of(u32(code)) else panic("a surrogate")) }
  }

  chars
}

// A letter, and then every character in one of Unicode's 17 planes.
pub fn name_with_plane(plane: Int) -> Text {
  first = plane * 0x10000
  var name = "A"
  for code in first..first + 0x10000 {
    if Char.of(u32(code)) is some(char) { name.push_char(char) }
  }

  name
}

// Generated Terms nearly always promise too much. A Sketch gives rounds that can usually be solved.
// Without an `oddness` they're of a lifelike size, in round numbers so that ties are common.
pub data Sketch {
  pre_money: u8,
  investment: u8,
  pool_percent: u8,
  shares: u32,
  other_holders: List<u32>,
  notes: List<NoteSketch>,
  oddness: Oddness?,
}

pub data NoteSketch { amount: u8, discount: u8, cap: u8?, cap_excludes_pool: Bool }

// Makes every amount and percentage uneven, and the round as small as cents or as large as
// trillions of dollars.
pub data Oddness { cents_per_step: u32, extra_cents: u8, extra_percent: u16 }

// The model takes twice as long for each note.
pub const max_model_notes = 5

// A step is $10,000 in a lifelike round.
fn Sketch.amount(self, steps: Int, count: Int) -> Amount {
  odd = @oddness else return Dollars.units((count + 1) * steps * 1_000_000)
  Dollars.units((count + 1) * steps * (Int(odd.cents_per_step) + 1) + odd.extra_cents)
}

fn Sketch.percent(self, seed: Int) -> Percent {
  Percent.units(seed % 8 * 50_000 + (@oddness?.extra_percent else 0))
}

// Everyone has a name of their own, so that a test can tell if two are swapped.
pub fn Sketch.terms(self) -> Terms {
  var holders: List<Holder> = [Holder { name: "Ada", shares: Int(@shares) + 1 }]
  for at, shares in @other_holders.first_items(3) {
    holders.push(Holder { name: "Holder {at}", shares: Int(shares) + 1 })
  }

  var notes = List<Note>()
  for at, note in @notes.first_items(max_model_notes) {
    notes.push(Note {
      name: "Angel {at}",
      amount: @amount(1, note.amount),
      discount_percent: @percent(note.discount),
      cap: note.cap.map(cap => @amount(20, cap)),
      cap_excludes_pool: note.cap_excludes_pool and note.cap is not none,
    })
  }

  Terms {
    pre_money: @amount(100, @pre_money),
    investor: Investor { name: "Fund", amount: @amount(10, @investment) },
    pool_percent: @percent(@pool_percent),
    holders,
    notes,
  }
}

// The unused pool is up to about half of the holders' shares, so that it may or may not be enough.
// Most caps leave the new pool out, since those notes are the ones that depend on it.
pub fn Sketch.terms_with_unused_pool(self, size: u8) -> Terms {
  terms = @terms()
  var notes = copy terms.notes
  for at in 0..notes.size {
    if notes[at].cap is not none and at % 2 == 0 { notes[at].cap_excludes_pool = true }
  }

  held = terms.holders.sum(holder => holder.shares)
  Terms { ..terms, notes, unused_pool: held * (Int(size) % 32) / 64 + 1 }
}
