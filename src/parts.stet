// The arithmetic of declaring an invoice line in parts.
import ./amounts { Kilograms, Money, Quantity }
import ./invoice { Goods }
import ./statement { Source, Statement }

// Some units of one invoice line, and their value.
pub data Lot { quantity: Int, value: Money }

pub const no_units = Lot { quantity: 0, value: 0 }

pub fn lot_of(goods: Goods) -> Lot { Lot { quantity: goods.quantity, value: goods.value } }

pub fn Lot.plus(self, other: Lot) -> Lot {
  Lot { quantity: @quantity + other.quantity, value: @value + other.value }
}

pub fn Lot.minus(self, other: Lot) -> Lot {
  Lot { quantity: @quantity - other.quantity, value: @value - other.value }
}

// Returns what the statement has of that invoice line, which may be no units.
pub fn lot_in(statement: Statement?, source: Source) -> Lot {
  claim if statement is some(stated) {
    every line in stated.lines {
      if line.source == source { result == lot_of(line.goods) }
    }
  }

  claim result == no_units
    or (statement is some(stated) and any line in stated.lines { line.source == source })

  lines = statement?.lines else return no_units
  line = lines.get(lines.partition_point(it => it.source < source)) else return no_units
  if line.source == source { lot_of(line.goods) } else { no_units }
}

// What one draft may take of an invoice line. If it's an amendment, `held` is what its declaration
// has of the line now, and that isn't counted against `left`.
pub data Allowance { left: Lot, held: Lot }

pub fn Allowance.new(balance: Lot, held: Lot, is_replaced: Bool) -> Allowance {
  Allowance { left: if is_replaced { no_units } else { balance.plus(held) }, held }
}

// Works out the figures of a part of the line `whole`, or returns none if too few units are left.
pub fn Allowance.part(self, whole: Goods, quantity: Quantity) -> Goods? {
  claim (result is none) == (quantity > @left.quantity and quantity != @held.quantity)
  claim if result is some(part) {
    part.quantity == quantity
      and part.description == whole.description
      and is_rounded_down(part.weight_kg.units, whole.weight_kg.units * quantity, whole.quantity)
      and if quantity == @held.quantity {
        part.value == @held.value
      } else {
        is_rounded_down(part.value.units, @left.value.units * quantity, @left.quantity)
      }
  }

  // A part can always be lodged if nothing has happened since, so revising clears a changed value.
  claim if result is some(part) {
    @has_units_for(lot_of(part)) and @has_value_for(lot_of(part))
  }

  is_kept = quantity == @held.quantity
  if quantity > @left.quantity and not is_kept { return none }

  value = if is_kept {
    @held.value
  } else {
    @left.value.mul_div(quantity, @left.quantity, :floor) else panic("a part is within what's left")
  }

  weight_kg = Kilograms(whole.weight_kg).mul_div(quantity, whole.quantity, :floor)
    else panic("a part is within its line")
  Goods { description: whole.description, value, weight_kg, quantity }
}

pub spec fn is_rounded_down(quotient: Int, dividend: Int, divisor: Int) -> Bool {
  quotient * divisor <= dividend < (quotient + 1) * divisor
}

// A part's figures were fixed when it was drafted, and other lodgings may have come since. So it's
// only lodged if it still passes these two tests.
pub fn Allowance.has_units_for(self, part: Lot) -> Bool {
  part == @held or part.quantity <= @left.quantity
}

// The last units have to take the last cents, since nothing else could.
pub fn Allowance.has_value_for(self, part: Lot) -> Bool {
  if part == @held { return true }
  if part.quantity == @left.quantity {
    part.value == @left.value
  } else {
    part.value <= @left.value
  }
}
