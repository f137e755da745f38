// Who is calling, and which rows they may reach. A statement takes each table from one of these
// functions, so a handler can't forget the rule.

import error
import json { Json }
import keys
import sql { Row }
import server/auth
import server/db { Tx }
import server/http { SignedIn }
import server/tables
import server/verbs
import ./turn_queue { Kind, Turn }
import ./turns { Taken }

// ## Callers

// In order of rank, since the library knows a role by its number.
pub type Role = distributor | sales | billing | admin
pub Role is Json
pub Role is Row

// The first migration adds this account.
pub const first_admin_id = 1

// What a request signed in with. The first admin's token is a setting, and has no hash. Every other
// is stored, as its hash.
pub type Credential { account_id: Int, token_hash: [u8; 32]? }

pub type Router = http.Router<Credential>

data TokenOwner is Row { id: Int, role: Role }

pub fn sign_in(request: http.SignInRequest, admin_token: keys.Key) -> auth.SignIn<Credential> {
  proof = auth.verify_key("ADMIN_TOKEN", request.bearer(), admin_token) catch e {
    return auth.key_unavailable(e)
  }

  if proof is not none {
    first = Credential { account_id: first_admin_id, token_hash: none }
    return auth.by_proof_lookup_with_id(proof, _ => :found(first, Int(Role.admin)), name_of)
  }

  auth.by_hash_with_id(request.bearer(), hash => {
    owner = Accounts.whole().find_by_token<TokenOwner>("token_hash", hash) else return :unknown
    :found(Credential { account_id: owner.id, token_hash: hash }, Int(owner.role))
  }, name_of)
}

fn name_of(credential: Credential) -> Text { "{credential.account_id}" }

// Anyone who's signed in, with a token that still works. Every other caller begins as one of these.
pub check User { credential: Credential, role: Role }

pub User is verbs.Caller<Credential> {
  checks = ["current token"]
  fn admit(take by: SignedIn<Credential>, _given: (), edit tx: Tx) -> User { user_of(by, edit tx) }
}

fn user_of(by: SignedIn<Credential>, edit tx: Tx) -> User {
  user = User { credential: by.id, role: Role.all[by.role] }
  user.check_token(edit tx)
  user
}

// Fails with 401 if the token has been replaced. A request signs in before its body has arrived,
// and a write may then wait minutes for a lock, so call this again after any such wait.
pub fn User.check_token(self, edit tx: Tx) {
  hash = @credential.token_hash else return
  if tx.one<Int>("select id from {own_account(self)} where token_hash = {hash}") is none {
    fail error.new(401, code: "token_replaced")
  }
}

pub check Admin {}

pub Admin is verbs.Caller<Credential> {
  checks = ["not distributor", "not sales", "not billing"]
  fn admit(take by: SignedIn<Credential>, _given: (), edit tx: Tx) -> Admin {
    if user_of(by, edit tx).role is not :admin { fail error.forbidden() }
    Admin {}
  }
}

// Anyone who works for the manufacturer. They may read everything but the accounts.
pub check Employee {}

pub Employee is verbs.Caller<Credential> {
  checks = ["not distributor"]
  fn admit(take by: SignedIn<Credential>, _given: (), edit tx: Tx) -> Employee {
    if user_of(by, edit tx).role is :distributor { fail error.forbidden() }
    Employee {}
  }
}

// A sales manager, or an admin.
pub check Sales { pub user: User, pub employee: Employee }

pub Sales is verbs.Caller<Credential> {
  checks = ["not distributor", "not billing"]
  fn admit(take by: SignedIn<Credential>, _given: (), edit tx: Tx) -> Sales {
    user = user_of(by, edit tx)
    if user.role is not (:sales | :admin) { fail error.forbidden() }
    Sales { user, employee: Employee {} }
  }
}

// Someone in billing, or an admin.
pub check Billing {}

fn User.does_billing(self) -> Bool { @role is :billing | :admin }

pub Billing is verbs.Caller<Credential> {
  checks = ["not distributor", "not sales"]
  fn admit(take by: SignedIn<Credential>, _given: (), edit tx: Tx) -> Billing {
    if not user_of(by, edit tx).does_billing() { fail error.forbidden() }
    Billing {}
  }
}

data InPath { distributor: Int }

// The right to read the rows of the distributor in the path. Employees have it, and so do that
// distributor's own accounts. To any other, the distributor doesn't exist.
pub check Books { pub distributor_id: Int }

pub Books is verbs.Caller<Credential> {
  checks = ["employee or own distributor"]
  fn admit(take by: SignedIn<Credential>, given: InPath, edit tx: Tx) -> Books {
    open_books(user_of(by, edit tx), given.distributor, edit tx)
  }
}

fn open_books(user: User, id: Int, edit tx: Tx) -> Books {
  found = if user.role is :distributor {
    tx.one<Int>("select id from {own_account(user)} where distributor_id = {id}")
  } else {
    tx.one<Int>("select id from {Distributors.rows()} where id = {id}")
  }

  if found is none { fail error.not_found() }
  Books { distributor_id: id }
}

// Billing, as it sends a change to the rows of the distributor in the path.
pub check Clerk { user: User, books: Books }

pub Clerk is verbs.Caller<Credential> {
  checks = ["not distributor", "not sales"]
  fn admit(take by: SignedIn<Credential>, given: InPath, edit tx: Tx) -> Clerk {
    user = user_of(by, edit tx)
    if not user.does_billing() { fail error.forbidden() }
    books = open_books(user, given.distributor, edit tx)
    Clerk { user, books }
  }
}

// Billing, or one of the distributor's own accounts, as it sends a stock report.
pub check Reporter { user: User, books: Books }

pub Reporter is verbs.Caller<Credential> {
  checks = ["not sales", "employee or own distributor"]
  fn admit(take by: SignedIn<Credential>, given: InPath, edit tx: Tx) -> Reporter {
    user = user_of(by, edit tx)
    if not (user.does_billing() or user.role is :distributor) { fail error.forbidden() }
    books = open_books(user, given.distributor, edit tx)
    Reporter { user, books }
  }
}

// One of a distributor's own accounts, as it sends a claim. Employees can't claim on its behalf.
pub check Sender { user: User, pub books: Books }

pub Sender is verbs.Caller<Credential> {
  checks = ["own distributor"]
  fn admit(take by: SignedIn<Credential>, given: InPath, edit tx: Tx) -> Sender {
    user = user_of(by, edit tx)
    if user.role is not :distributor { fail error.forbidden() }
    books = open_books(user, given.distributor, edit tx)
    Sender { user, books }
  }
}

// ## Turns and locks

// A `Clerk`, a `Reporter` or a `Sender` whose turn has come, and who has locked the books. Every
// write to a distributor's rows needs one, so what it has read stays true until it commits. Which
// tables it may change depends on the `Caller`.
pub check InTurn<Caller> { user: User, pub books: Books }

pub fn InTurn.distributor_id(self) -> Int { @books.distributor_id }
pub fn InTurn.check_token(self, edit tx: Tx) { @user.check_token(edit tx) }

pub fn Clerk.in_turn<R: Owned>(
  self,
  write: fn(InTurn<Clerk>, edit Tx) -> R fails error.Error,
) -> R {
  in_turn<Clerk, R>(@user, @books, :brief, [], write)
}

pub fn Reporter.in_turn<R: Owned>(
  self,
  write: fn(InTurn<Reporter>, edit Tx) -> R fails error.Error,
) -> R {
  in_turn<Reporter, R>(@user, @books, :brief, [], write)
}

// A claim also waits for the turns of the approvals that it expects to lock.
pub fn Sender.in_turn<R: Owned>(
  self,
  approval_ids: [Int],
  write: fn(InTurn<Sender>, edit Tx) -> R fails error.Error | Taken,
) -> R {
  in_turn<Sender, R>(@user, @books, :claim, approval_ids, write)
}

fn in_turn<Caller, R: Owned>(
  user: User,
  books: Books,
  kind: Kind,
  approval_ids: [Int],
  write: fn(InTurn<Caller>, edit Tx) -> R fails error.Error | Taken,
) -> R {
  needed = [Turn.distributor(books.distributor_id)] + approval_ids.map(id => Turn.approval(id))
  turns.transaction(kind, needed, tx => {
    lock_books(books, edit tx)
    user.check_token(edit tx)
    write(InTurn<Caller> { user, books }, edit tx)
  })
}

// Locks a distributor's row, or fails with Taken. It never waits.
fn lock_books(books: Books, edit tx: Tx) {
  id = books.distributor_id
  if tx.one<Int>(
    "select id from {Distributors.rows()} where id = {id} for no key update skip locked"
  ) is none {
    fail Taken { turn: :distributor(id) }
  }
}

// Locks all of some approvals, which have to exist, or fails with Taken. It never waits.
pub fn lock_approvals(edit tx: Tx, approvals: Editable<Approvals>, ids: [Int]) {
  claim if succeeds { db.Tx.all returned _ }

  locked = Set.of(
    tx.all<Int>("select id from {approvals} where id = any({ids}) for no key update skip locked")
  )
  if ids.first_where(id => not locked.has(id)) is some(id) { fail Taken { turn: :approval(id) } }
}

// Only a transaction that has no lock yet may wait for one, so none can deadlock.
pub fn wait_for_lock(edit tx: Tx, turn: Turn) {
  _ = match turn {
    :distributor(id) =>
      tx.one<Int>("select id from {Distributors.rows()} where id = {id} for no key update")
    :approval(id) =>
      tx.one<Int>("select id from {Approvals.rows()} where id = {id} for no key update")
  }
}

// ## The manufacturer's tables

pub type Editable<T> = sql.Writable<T, sql.Everyone>

pub type Accounts {}
Accounts is tables.Shared { name = "account" }

pub fn editable_accounts(_: Admin) -> Editable<Accounts> { Accounts.rows() }

pub fn own_account(user: User) -> sql.Rows<Accounts> {
  Accounts.rows().where("id = {user.credential.account_id}").read_only()
}

pub type Distributors {}
Distributors is tables.Shared { name = "distributor" }

pub fn distributors(_: Employee) -> sql.Rows<Distributors> { Distributors.rows().read_only() }
pub fn editable_distributors(_: Admin) -> Editable<Distributors> { Distributors.rows() }

pub type Products {}

Products is tables.Shared {
  name = "product"
  fixed = ["sku"]
}

pub fn products() -> sql.Rows<Products> { Products.rows().read_only() }
pub fn editable_products(_: Billing) -> Editable<Products> { Products.rows() }

pub type Customers {}

Customers is tables.Shared {
  name = "customer"
  fixed = ["code"]
}

pub fn customers(_: Employee) -> sql.Rows<Customers> { Customers.rows().read_only() }
pub fn editable_customers(_: Sales) -> Editable<Customers> { Customers.rows() }

// ## Each distributor's tables

pub type Purchases {}
Purchases is tables.Shared { name = "purchase" }

fn purchases_in(books: Books) -> Editable<Purchases> {
  Purchases.rows().restrict_to("distributor_id = {books.distributor_id}")
}

pub fn purchases(books: Books) -> sql.Rows<Purchases> { purchases_in(books).read_only() }

pub fn editable_purchases(clerk: InTurn<Clerk>) -> Editable<Purchases> { purchases_in(clerk.books) }

pub type Lots {}
Lots is tables.Shared { name = "lot" }

fn lots_in(books: Books) -> Editable<Lots> {
  Lots.rows().restrict_to("distributor_id = {books.distributor_id}")
}

pub trait ChangesLots {}
pub Clerk is ChangesLots
pub Sender is ChangesLots

pub fn all_lots(_: Employee) -> sql.Rows<Lots> { Lots.rows().read_only() }
pub fn lots(books: Books) -> sql.Rows<Lots> { lots_in(books).read_only() }

pub fn editable_lots<Caller: ChangesLots>(caller: InTurn<Caller>) -> Editable<Lots> {
  lots_in(caller.books)
}

pub type PriceCuts {}
PriceCuts is tables.Shared { name = "price_cut" }

fn price_cuts_in(books: Books) -> Editable<PriceCuts> {
  PriceCuts.rows().restrict_to("distributor_id = {books.distributor_id}")
}

pub fn price_cuts(books: Books) -> sql.Rows<PriceCuts> { price_cuts_in(books).read_only() }

pub fn editable_price_cuts(clerk: InTurn<Clerk>) -> Editable<PriceCuts> {
  price_cuts_in(clerk.books)
}

pub type CutSources {}
CutSources is tables.Shared { name = "cut_source" }

pub fn editable_cut_sources(clerk: InTurn<Clerk>) -> Editable<CutSources> {
  CutSources.rows().restrict_to("distributor_id = {clerk.distributor_id()}")
}

pub type StockReports {}
StockReports is tables.Shared { name = "stock_report" }

fn stock_reports_in(books: Books) -> Editable<StockReports> {
  StockReports.rows().restrict_to("distributor_id = {books.distributor_id}")
}

pub trait ChangesReports {}
pub Clerk is ChangesReports
pub Reporter is ChangesReports

pub fn stock_reports(books: Books) -> sql.Rows<StockReports> { stock_reports_in(books).read_only() }

pub fn editable_stock_reports<Caller: ChangesReports>(
  caller: InTurn<Caller>,
) -> Editable<StockReports> {
  stock_reports_in(caller.books)
}

pub type StockCounts {}
StockCounts is tables.Shared { name = "stock_count" }

fn stock_counts_in(books: Books) -> Editable<StockCounts> {
  StockCounts.rows().restrict_to("distributor_id = {books.distributor_id}")
}

pub fn stock_counts(books: Books) -> sql.Rows<StockCounts> { stock_counts_in(books).read_only() }

pub fn editable_stock_counts<Caller: ChangesReports>(
  caller: InTurn<Caller>,
) -> Editable<StockCounts> {
  stock_counts_in(caller.books)
}

pub type Claims {}
Claims is tables.Shared { name = "claim" }

fn claims_in(books: Books) -> Editable<Claims> {
  Claims.rows().restrict_to("distributor_id = {books.distributor_id}")
}

pub fn claims(books: Books) -> sql.Rows<Claims> { claims_in(books).read_only() }
pub fn editable_claims(sender: InTurn<Sender>) -> Editable<Claims> { claims_in(sender.books) }

pub type Resales {}
Resales is tables.Shared { name = "resale" }

fn resales_in(books: Books) -> Editable<Resales> {
  Resales.rows().restrict_to("distributor_id = {books.distributor_id}")
}

pub fn all_resales(_: Employee) -> sql.Rows<Resales> { Resales.rows().read_only() }
pub fn resales(books: Books) -> sql.Rows<Resales> { resales_in(books).read_only() }
pub fn editable_resales(sender: InTurn<Sender>) -> Editable<Resales> { resales_in(sender.books) }

pub type Matches {}
Matches is tables.Shared { name = "resale_match" }

fn matches_in(books: Books) -> Editable<Matches> {
  Matches.rows().restrict_to("distributor_id = {books.distributor_id}")
}

pub fn all_matches(_: Employee) -> sql.Rows<Matches> { Matches.rows().read_only() }
pub fn matches(books: Books) -> sql.Rows<Matches> { matches_in(books).read_only() }
pub fn editable_matches(sender: InTurn<Sender>) -> Editable<Matches> { matches_in(sender.books) }

pub type Returns {}
Returns is tables.Shared { name = "customer_return" }

fn returns_in(books: Books) -> Editable<Returns> {
  Returns.rows().restrict_to("distributor_id = {books.distributor_id}")
}

pub fn returns(books: Books) -> sql.Rows<Returns> { returns_in(books).read_only() }
pub fn editable_returns(sender: InTurn<Sender>) -> Editable<Returns> { returns_in(sender.books) }

pub type Reversals {}
Reversals is tables.Shared { name = "reversal" }

fn reversals_in(books: Books) -> Editable<Reversals> {
  Reversals.rows().restrict_to("distributor_id = {books.distributor_id}")
}

pub fn editable_reversals(sender: InTurn<Sender>) -> Editable<Reversals> {
  reversals_in(sender.books)
}

pub type Credits {}
Credits is tables.Shared { name = "credit" }

fn credits_in(books: Books) -> Editable<Credits> {
  Credits.rows().restrict_to("distributor_id = {books.distributor_id}")
}

pub fn credits(books: Books) -> sql.Rows<Credits> { credits_in(books).read_only() }
pub fn editable_credits(sender: InTurn<Sender>) -> Editable<Credits> { credits_in(sender.books) }

// The rows that say what's in stock.
pub data StockTables {
  counts: sql.Rows<StockCounts>,
  purchases: sql.Rows<Purchases>,
  lots: sql.Rows<Lots>,
  resales: sql.Rows<Resales>,
  matches: sql.Rows<Matches>,
  returns: sql.Rows<Returns>,
  reversals: sql.Rows<Reversals>,
}

pub fn stock_tables(books: Books) -> StockTables {
  StockTables {
    counts: stock_counts(books),
    purchases: purchases(books),
    lots: lots(books),
    resales: resales(books),
    matches: matches(books),
    returns: returns(books),
    reversals: reversals_in(books).read_only(),
  }
}

pub fn all_stock_tables(employee: Employee) -> StockTables {
  StockTables {
    counts: StockCounts.rows().read_only(),
    purchases: Purchases.rows().read_only(),
    lots: all_lots(employee),
    resales: all_resales(employee),
    matches: all_matches(employee),
    returns: Returns.rows().read_only(),
    reversals: Reversals.rows().read_only(),
  }
}

// ## Approvals, which distributors share

pub type Approvals {}
Approvals is tables.Shared { name = "approval" }

pub fn approvals(_: Employee) -> sql.Rows<Approvals> { Approvals.rows().read_only() }
pub fn editable_approvals(_: Sales) -> Editable<Approvals> { Approvals.rows() }

fn approvals_in(books: Books) -> Editable<Approvals> {
  own = ApprovalDistributors.rows().where("distributor_id = {books.distributor_id}")
  Approvals.rows().where("id in (select approval_id from {own})")
}

pub fn shared_approvals(books: Books) -> sql.Rows<Approvals> { approvals_in(books).read_only() }

pub fn claimable_approvals(sender: InTurn<Sender>) -> Editable<Approvals> {
  approvals_in(sender.books)
}

// Each row lets one distributor claim under one approval.
pub type ApprovalDistributors {}
ApprovalDistributors is tables.Shared { name = "approval_share" }

pub fn approval_distributors(_: Employee) -> sql.Rows<ApprovalDistributors> {
  ApprovalDistributors.rows().read_only()
}

pub fn editable_approval_distributors(_: Sales) -> Editable<ApprovalDistributors> {
  ApprovalDistributors.rows()
}
