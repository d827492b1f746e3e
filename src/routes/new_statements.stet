// How a broker asks for a statement, and how it's built from the stored invoices.
import error
import json { Json }
import ../access { Viewer }
import ../amounts { Amount, Currency, max_lines, Quantity }
import ../balances
import ../conversion { Conversion }
import ../invoice { Goods }
import ../parts { lot_in }
import ../parts_spec { has_currency, is_part }
import ../state { State }
import ../statement { Basis, LineNumber, Pick, Source, Statement }

pub data NewLine { invoice: Text, line: LineNumber, quantity: Quantity? }
pub NewLine is Json { null_is_none = false }

fn NewLine.source(self) -> Source { Source { invoice: @invoice, line: @line } }

// A line with no `quantity` keeps the one that it has in `base`, the statement that's amended. If
// it isn't there, it asks for the whole invoice line.
fn NewLine.units(self, base: Statement?, whole: Goods) -> Quantity {
  held = Quantity.of(lot_in(base, @source()).quantity)
  @quantity else held else whole.quantity
}

pub type NewLines = List<NewLine> where 1 <= it.size <= max_lines, "must have 1 to 999 lines"

// `currency` is the freight's, which the invoices have to share even if there's a `conversion`.
pub data NewStatement is Json {
  currency: Currency,
  freight: Amount,
  basis: Basis,
  lines: NewLines,
  conversion: Conversion?,
}

// Says that `wholes` are the client's whole invoice lines, in the order that they were asked for.
spec fn NewStatement.asks_for(self, state: State, viewer: Viewer, wholes: [Pick]) -> Bool {
  wholes.size == @lines.size and every i in 0..wholes.size {
    wholes[i].source == @lines[i].source()
      and whole_goods(state, viewer, @currency, wholes[i].source) == wholes[i].goods
  }
}

// Building a statement takes two stages, and this is the first. It fails if the lines wouldn't make
// a statement, however much was left of them.
pub fn NewStatement.whole_lines(self, state: State, viewer: Viewer) -> List<Pick> {
  claim if succeeds { @asks_for(state, viewer, result) }

  var wholes = List<Pick>()
  for index, wanted in @lines {
    source = wanted.source()
    (currency, goods) = find_line(state, viewer, source)
      else fail refusal("this client has no such invoice line", "no_such_line", "lines[{index}]")
    if currency != @currency {
      fail refusal("its invoice is in another currency", "wrong_currency", "lines[{index}]")
    }

    wholes.push(Pick { source, goods })
  }

  statement.check_picks(@freight, @basis, wholes) catch e { fail refusal_for(e) }
  wholes
}

// The second stage takes a part of each whole line from what's left, spreads the freight over the
// parts, and converts the figures. `base` is the statement that's amended, if one is.
pub fn NewStatement.assemble(
  self,
  state: State,
  viewer: Viewer,
  wholes: [Pick],
  base: Statement?,
) -> Statement {
  proved require @asks_for(state, viewer, wholes)

  // It's the statement that was asked for.
  claim if succeeds {
    result.currency == @currency and result.freight == @freight and result.basis == @basis
  }

  claim if succeeds { result.converted?.conversion == @conversion }

  claim if succeeds {
    result.lines.size == @lines.size and every wanted in @lines {
      any line in result.lines {
        line.source == wanted.source()
          and whole_goods(state, viewer, @currency, line.source) is some(whole)
          and if wanted.quantity is some(quantity) {
            line.goods.quantity == quantity
          } else {
            lot_in(base, line.source).quantity > 0 or line.goods.quantity == whole.quantity
          }
      }
    }
  }

  // An amendment keeps each remaining line's quantity, unless the broker gives another.
  claim if succeeds and base is some(amended) {
    every was in amended.lines {
      every line in result.lines {
        if line.source == was.source and line.goods.quantity != was.goods.quantity {
          any wanted in @lines {
            wanted.source() == line.source and wanted.quantity == line.goods.quantity
          }
        }
      }
    }
  }

  claim if succeeds {
    every line in result.lines {
      has_currency(state, viewer.client(), line.source, @currency)
        and is_part(state, viewer.client(), base, line.source, line.goods)
    }
  }

  var picks = List<Pick>()
  for index, whole in wholes {
    invariant picks.size == index and every i in 0..index {
      picks[i].source == wholes[i].source
        and picks[i].goods.quantity == @lines[i].units(base, wholes[i].goods)
    }

    invariant every pick in picks {
      has_currency(state, viewer.client(), pick.source, @currency)
        and is_part(state, viewer.client(), base, pick.source, pick.goods)
    }

    quantity = @lines[index].units(base, whole.goods)
    goods = balances.allowance_for(state, viewer, base, whole.source).part(whole.goods, quantity)
      else fail balances.not_enough_left(whole.source)
    picks.push(Pick { source: whole.source, goods })
  }

  stated = statement.assemble(@currency, @freight, @basis, picks) catch e { fail refusal_for(e) }
  @convert(stated)
}

fn refusal_for(reason: statement.Refusal) -> error.Error {
  match reason {
    :repeated_line => refusal("an invoice line is listed twice", "repeated_line", "lines")
    :nothing_to_spread_by => refusal("it's zero for every line", "nothing_to_spread_by", "basis")
  }
}

fn NewStatement.convert(self, take stated: Statement) -> Statement {
  wanted = @conversion else return stated
  stated.with_conversion(wanted) catch e {
    fail match e {
      :same_currency =>
        refusal("the statement is already in that currency", "same_currency", "conversion.currency")
      :too_large => refusal("the converted customs value is too large", "too_large", "conversion")
    }
  }
}

// The goods on that line, if the viewer's client has such an invoice in this currency.
spec fn whole_goods(state: State, viewer: Viewer, currency: Str, source: Source) -> Goods? {
  if not has_currency(state, viewer.client(), source, currency) { return none }
  parts_spec.whole_goods(state, viewer.client(), source)
}

fn find_line(state: State, viewer: Viewer, source: Source) -> (Currency, Goods)? {
  try state.invoices.read(viewer.key(source.invoice), row => {
    invoice = viewer.open(row)
    invoice.lines.get(source.line - 1).map(goods => (copy invoice.currency, copy goods))
  })
}

fn refusal(reason: error.Sentence, code: error.Sentence, field: Str) -> error.Error {
  error.with_field(error.new(422, reason, code: code), field)
}
