// What the lines of one claim have in common while they're settled.
import time { Date }
import server/db { Tx }
import ./access { InTurn, Sender }
import ./lines { Line }
import ./shelf { Cutoff, Shelf }
import ./stock
import ./values { Quantity }

// A shelf takes all of its product's history to load, so each is loaded once, and then told of
// every match and reversal that's saved. Nothing else can change those rows while the books are
// locked.
pub type Settlement {
  pub readonly sender: InTurn<Sender>,
  pub readonly claim_id: Int,
  locked_approvals: Set<Int>,
  resale_references: Set<Text>,
  shelves: Map<Text, Shelf>,  // by SKU, for the products that have been reported
}

pub fn Settlement.new(
  take sender: InTurn<Sender>,
  edit tx: Tx,
  claim_id: Int,
  locked_approvals: [Int],
  sent: [Line],
) -> Settlement {
  sales = sent.filter_map(line => if line is :resale(sale) { copy sale } else { none })
  skus: List<Text> = sales.map(sale => copy sale.sku)
  references: List<Text> = sales.map(sale => copy sale.reference)
  shelves = stock.shelves_by_sku(sender.books, edit tx, skus)
  Settlement {
    sender,
    claim_id,
    locked_approvals: Set.of(locked_approvals),
    resale_references: Set.of(references),
    shelves,
  }
}

// A claim uses only the approvals that it has locked, and so none that's entered or shared during
// it.
pub fn Settlement.may_use(self, approval_id: Int) -> Bool { @locked_approvals.has(approval_id) }

// Whether any of the claim's resales has this reference, whether or not it has been settled yet.
pub fn Settlement.has_resale(self, reference: Str) -> Bool { @resale_references.has(reference) }

pub fn Settlement.cutoff(self, sku: Str, sold_on: Date) -> Cutoff? {
  @shelves.get(sku)?.cutoff(sold_on)
}

pub fn Settlement.add_match(
  edit self,
  sku: Str,
  purchase_id: Int,
  sold_on: Date,
  quantity: Quantity,
) {
  if edit @shelves.get(sku) is some(shelf) { shelf.add_match(purchase_id, sold_on, quantity) }
}

pub fn Settlement.add_reversal(
  edit self,
  sku: Str,
  purchase_id: Int,
  returned_on: Date,
  quantity: Quantity,
) {
  if edit @shelves.get(sku) is some(shelf) {
    shelf.add_reversal(purchase_id, returned_on, quantity)
  }
}
