// The terms of a funding round, as the founder writes them in a JSON file.
import big { Integer }
import json { Json }
import ./fraction
import ./names

pub type Dollars = Decimal(2)
pub type Percent = Decimal(4)

// 100%, in a Percent's `units`.
pub const hundred_percent = 1_000_000

pub type Amount = Dollars where it > 0, "must be more than 0"
pub type Discount = Percent where 0 <= it < 100, "must be at least 0 and less than 100"

// A pool of 100% or more is well formed. It's refused later, like any promise that's too large.
pub type PoolSize = Percent where it >= 0, "can't be negative"

pub type ShareCount = Int where it > 0, "must be more than 0"
pub type UnusedShares = Int where it >= 0, "can't be negative"
pub type Name = Text where names.has_visible_char(it), "can't be blank"
pub type Holders = List<Holder> where it.size > 0, "must list at least one holder"

pub data Holder { name: Name, shares: ShareCount }
pub data Investor { name: Name, amount: Amount }

pub data Note {
  name: Name,
  amount: Amount,  // All that converts, including any interest.
  discount_percent: Discount = 0,
  cap: Amount? = none,

  // A cap values the holders' shares, the unused pool, all of the notes' shares and, unless this is
  // set, the new pool.
  cap_excludes_pool: Bool = false,
} where cap is not none or not cap_excludes_pool, "cap_excludes_pool needs a cap"

// The part of the round's price that's left to pay after the discount, out of `hundred_percent`.
pub fn Note.part_paid(self) -> Int { hundred_percent - @discount_percent.units }

pub data Terms {
  pre_money: Amount,  // The value of the existing shares, the notes and the new pool together.
  investor: Investor,
  pool_percent: PoolSize,  // The least part of the company that both pools make up afterward.
  unused_pool: UnusedShares = 0,  // Reserved for employees, and not yet granted or promised.
  holders: Holders,
  notes: List<Note> = [],
}

Terms is Json

// All the shares that there are before the round.
pub spec fn Terms.existing(self) -> Int { @holders.sum(holder => holder.shares) + @unused_pool }

pub fn Terms.holders_shares(self) -> Integer {
  claim result.value() == @holders.sum(holder => holder.shares) and result.value() > 0

  fraction.total(@holders, holder => Integer.from_int(holder.shares))
}

pub proof fn Terms.has_holders(self) { claim @existing() > @unused_pool }

// Reading is strict, because skipping a misspelled "cap" would quietly give the wrong price.
pub fn parse(source: [u8]) -> Terms {
  terms = json.decode_strict<Terms>(source)
  _ = json.decode<WrittenTerms>(source)
  terms
}

// A Decimal's reader drops extra zeros, so it takes 500.000 for $500, where much of Europe means
// half a million. So the dollars are read a second time, as they were written.
data WrittenTerms {
  pre_money: WrittenAmount,
  investor: WrittenBuyer,
  notes: List<WrittenBuyer> = [],
}

data WrittenBuyer { amount: WrittenAmount, cap: WrittenAmount = :null }

type WrittenAmount = json.Tree
  where not has_extra_places(it), "must have at most 2 digits after the point"

WrittenTerms is Json

fn has_extra_places(amount: json.Tree) -> Bool {
  spelling: Str = match amount {
    :number(number) => number.source
    :text(quoted) => quoted
    else => return false
  }

  (_, some(decimals)) = spelling.cut('.') else return false
  has_exponent = decimals.has('e') or decimals.has('E')
  decimals.size > Dollars.places and not has_exponent
}
