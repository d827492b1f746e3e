// How a statement is shown, in a draft or in a version.
import format
import json { Json }
import ../amounts { Amount, Money, Quantity, Weight }
import ../conversion { Converted, ConvertedLine, Rate }
import ../statement { Basis, Line, Statement }

pub data ConvertedTotals is Json {
  currency: Text,
  rate: Rate,
  goods_value: Money,
  freight: Money,
  customs_value: Money,
}

fn converted_totals(converted: Converted) -> ConvertedTotals {
  ConvertedTotals {
    currency: converted.conversion.currency,
    rate: converted.conversion.rate,
    goods_value: converted.goods_value(),
    freight: converted.freight,
    customs_value: converted.customs_value(),
  }
}

pub data Totals is Json {
  currency: Text,
  basis: Basis,
  goods_value: Money,
  freight: Amount,
  customs_value: Money,
  converted: ConvertedTotals?,
}

pub fn totals_of(stated: Statement) -> Totals {
  // The totals are those of the lines.
  claim result.goods_value.units == stated.lines.sum(line => line.goods.value.units)
  claim result.freight.units == stated.lines.sum(line => line.freight.units)
  claim result.customs_value.units
    == stated.lines.sum(line => line.goods.value.units + line.freight.units)
  claim (result.converted is none) == (stated.converted is none)
  claim if result.converted is some(shown) and stated.converted is some(converted) {
    shown.currency == converted.conversion.currency
      and shown.rate == converted.conversion.rate
      and shown.goods_value.units == converted.lines.sum(line => line.value.units)
      and shown.freight.units == converted.lines.sum(line => line.freight.units)
      and shown.customs_value.units == shown.goods_value.units + shown.freight.units
  }

  Totals {
    currency: stated.currency,
    basis: stated.basis,
    goods_value: stated.goods_value(),
    freight: stated.freight,
    customs_value: stated.customs_value(),
    converted: stated.converted.map(converted => converted_totals(converted)),
  }
}

pub data ConvertedLineView is Json { value: Money, freight: Money, customs_value: Money }

fn converted_view(line: ConvertedLine) -> ConvertedLineView {
  ConvertedLineView {
    value: line.value,
    freight: line.freight,
    customs_value: line.customs_value(),
  }
}

pub data LineView is Json {
  invoice: Text,
  line: Int,
  description: Text,
  quantity: Quantity,
  weight_kg: Weight,
  value: Amount,
  freight: Amount,
  customs_value: Money,
  converted: ConvertedLineView?,
}

// The reply to a request for one draft or version. A list has only the summaries.
pub data WithLines<T> { summary: format.Flat<T>, lines: List<LineView> }
pub WithLines<T: Json> is Json

spec fn shows(view: LineView, line: Line) -> Bool {
  view.invoice == line.source.invoice
    and view.line == line.source.line
    and view.description == line.goods.description
    and view.quantity == line.goods.quantity
    and view.weight_kg == line.goods.weight_kg
    and view.value == line.goods.value
    and view.freight == line.freight
    and view.customs_value.units == line.goods.value.units + line.freight.units
}

spec fn shows_converted(view: LineView, stated: Statement, index: Int) -> Bool {
  converted = stated.converted else return view.converted is none
  view.converted is some(shown)
    and converted.lines.get(index) is some(line)
    and shown.value == line.value
    and shown.freight == line.freight
    and shown.customs_value.units == line.value.units + line.freight.units
}

pub fn with_lines<T: Owned>(take summary: T, stated: Statement) -> WithLines<T> {
  // The shares that are shown add up to the charge too.
  claim result.lines.sum(line => line.freight.units) == stated.freight.units
  claim result.lines.size == stated.lines.size
  claim every i, line in stated.lines { shows(result.lines[i], line) }
  claim every i, view in result.lines { shows_converted(view, stated, i) }

  lines = List.filled_by(stated.lines.size, i => {
    line = stated.lines[i]
    LineView {
      invoice: line.source.invoice,
      line: line.source.line,
      description: line.goods.description,
      quantity: line.goods.quantity,
      weight_kg: line.goods.weight_kg,
      value: line.goods.value,
      freight: line.freight,
      customs_value: line.customs_value(),
      converted: stated.converted.map(converted => converted_view(converted.lines[i])),
    }
  })

  WithLines { summary: format.Flat(summary), lines }
}
