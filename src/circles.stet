// Finds the money that came back, once the payments are matched.
//
// Say that the nonprofit's own dollars buy shillings, and the leftovers are changed back. Those
// dollars repay the conversion that they came from, so the match is a circle: following its cost
// would lead back to itself. One unit of the advance's own proceeds is enough to close it, even if
// euros paid for all the rest. Such a draw borrows a rate instead. purchases.stet finds that rate,
// costing.stet values the draw at it, and changing_back.stet has the gain or loss.
part of ledger

// Each list has an item for each entry.
pub data Circles {
  labels: List<u32>,          // the same for entries that each have the other's money behind them
  rates: List<Purchase?>,     // what values the entry's receipt, where it's money that came back
  is_owing: List<Bool>,       // whether the entry's payment, or one behind it, is partly unfunded
  has_leftovers: List<Bool>,  // whether any of its receipt, or of what that bought, is held abroad
} where rates.size == labels.size, is_owing.size == labels.size, has_leftovers.size == labels.size

fn Circles.of(entries: [Entry], fundings: [Funding], left: [Units]) -> Circles {
  claim result.labels.size == entries.size and purchases.are_nearest(result.rates, entries)

  behind = graph_of(entries, fundings, (_, _) => true)
  is_advanced =
    List.filled_by(entries.size, at => { fundings[at].unfunded > 0 and entries[at].pays_foreign() })

  is_held = List.filled_by(entries.size, at => left[at] > 0 and entries[at].received_in(euro) == 0)
  Circles {
    labels: behind.strongly_connected_components().labels,
    rates: purchases.nearest(entries),
    is_owing: behind.ancestors(is_advanced),
    has_leftovers: behind.descendants(is_held),
  }
}

// Whether a later entry repays a conversion out of another currency than euros. No other match can
// be a circle.
spec fn repays_conversion(books: Ledger, at: Int, draw: Draw) -> Bool {
  0 <= at < draw.lot < books.entries.size
    and books.entries[at] is :conversion(conversion)
    and conversion.sold.currency != euro
}

pub spec fn is_circle(books: Ledger, at: Int, draw: Draw) -> Bool {
  repays_conversion(books, at, draw) and books.circles.labels[at] == books.circles.labels[draw.lot]
}

pub spec fn may_close_circle(books: Ledger, at: Int, draw: Draw) -> Bool {
  repays_conversion(books, at, draw)
    and books.circles.is_owing[draw.lot]
    and books.circles.has_leftovers[at]
}

fn Ledger.is_repayment(self, at: Size, draw: Draw) -> Bool {
  draw.lot > at and @entries[at] is :conversion(_) and @entries[at].pays_foreign()
}

// Whether a draw repays the payment at `at` with money that any of its own proceeds are behind.
pub fn Ledger.came_back(self, at: Size, draw: Draw) -> Bool {
  claim result == is_circle(self, at, draw)

  @is_repayment(at, draw) and @circles.labels[draw.lot] == @circles.labels[at]
}

// Whether a later record could put the payment's own proceeds behind this draw, by changing its
// leftovers into what's still owed there. That would replace its cost with a borrowed value.
pub fn Ledger.may_come_back(self, at: Size, draw: Draw) -> Bool {
  claim result == may_close_circle(self, at, draw)

  @is_repayment(at, draw) and @circles.is_owing[draw.lot] and @circles.has_leftovers[at]
}

// Leads from each entry to those that its cost depends on. Every circle has a draw on a later
// entry, so leaving out the money that came back leaves none.
pub fn Ledger.dependencies(self) -> Graph {
  graph_of(@entries, @fundings, (at, draw) => not @came_back(at, draw))
}

// Leads from each entry to the lots of its chosen draws. A payment in euros leads to none.
fn graph_of(entries: [Entry], fundings: [Funding], is_chosen: fn(Size, Draw) -> Bool) -> Graph {
  claim result.node_count == entries.size

  Graph.filled_by(entries.size, (edges, at) => {
    if entries[at].pays_foreign() {
      for draw in fundings[at].draws {
        if is_chosen(at, draw) { edges.add(draw.lot) }
      }
    }
  })
}
