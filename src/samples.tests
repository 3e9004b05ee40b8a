// Rounds that the tests of several modules share.
import big { Integer }
import ./fraction { Fraction }
import ./terms { Amount, Dollars, Holder, Investor, Note, Percent, Terms }

// Its cap and its discount tie at a valuation of $5,000,000.
pub const angel = Note { name: "Angel", amount: 500_000, discount_percent: 20, cap: 4_000_000 }

// The investor gets 20%, the pool 10%, Angel 10% by its cap and Uncle 5% by its discount. That
// leaves 55% for 5,500,000 shares, so a share costs exactly $1.
pub const dollar_round = Terms {
  pre_money: 8_000_000,
  investor: Investor { name: "Fund", amount: 2_000_000 },
  pool_percent: 10,
  holders: [Holder { name: "Ada", shares: 3_000_000 }, Holder { name: "Ben", shares: 2_500_000 }],
  notes: [angel, Note { name: "Uncle", amount: 400_000, discount_percent: 20, cap: 9_000_000 }],
}

pub fn cents(dollars: Amount) -> Integer { Integer.from_int(dollars.units) }

pub fn over(numerator: Int, denominator: Int) -> Fraction {
  Fraction(Integer.from_int(numerator), Integer.from_int(denominator))
}

// Generated Terms nearly always promise too much. A Sketch gives rounds of a lifelike size, in
// round numbers so that ties are common.
pub data Sketch { pre_money: u8, investment: u8, pool: u8, shares: u32, notes: List<NoteSketch> }
pub data NoteSketch { amount: u8, discount: u8, cap: u8?, cap_excludes_pool: Bool }

// The model takes twice as long for each note.
pub const max_model_notes = 5

fn steps_of(dollars: Int, count: Int) -> Amount { Dollars.units((count + 1) * dollars * 100) }
fn up_to_35_percent(seed: Int) -> Percent { Percent.units(seed % 8 * 50_000) }

pub fn Sketch.terms(self) -> Terms {
  Terms {
    pre_money: steps_of(1_000_000, @pre_money),
    investor: Investor { name: "Fund", amount: steps_of(100_000, @investment) },
    pool_percent: up_to_35_percent(@pool),
    holders: [Holder { name: "Ada", shares: Int(@shares) + 1 }],
    notes: @notes.first_items(max_model_notes).map(note => Note {
      name: "Angel",
      amount: steps_of(10_000, note.amount),
      discount_percent: up_to_35_percent(note.discount),
      cap: note.cap.map(cap => steps_of(200_000, cap)),
      cap_excludes_pool: note.cap_excludes_pool,
    }),
  }
}
