// The arithmetic of declaring an invoice line in parts.
import ./amounts { Money }
import ./invoice { Goods }
import ./statement { Source, Statement }

// Some units of one invoice line, and their value.
pub data Lot { quantity: Int, value: Money }

pub const no_units = Lot { quantity: 0, value: 0 }

pub fn lot_of(goods: Goods) -> Lot { Lot { quantity: goods.quantity, value: goods.value } }

pub fn Lot.plus(self, other: Lot) -> Lot {
  Lot { quantity: @quantity + other.quantity, value: @value + other.value }
}

pub fn Lot.minus(self, other: Lot) -> Lot {
  Lot { quantity: @quantity - other.quantity, value: @value - other.value }
}

// Returns what the statement has of that invoice line, which may be no units.
pub fn lot_in(statement: Statement?, source: Source) -> Lot {
  lines = statement?.lines else return no_units
  line = lines.get(lines.partition_point(it => it.source < source)) else return no_units
  if line.source == source { lot_of(line.goods) } else { no_units }
}
