// The tables. `stet test` checks every statement in the program against them.
import sql
import server/db
import server/db_rules

pub type Migrations {}

// At startup the server runs any of these that it hasn't run before. To change a table, add a step
// at the end, and never edit one that has run. For a rule that spans rows, such as a total, add a
// step from server/db_rules (`stet doc SQL-RULES.checked`).
pub Migrations is db.Schema {
  steps = [
    // Another app has another id, so neither starts on the other's database. Only change it if you
    // copy this project to begin a new app.
    db.app_id("4383ebcfded759d0"),
    db.step(
      "create_account",
      """
        create table account (
          id bigserial primary key,
          name text not null unique,
          role text not null,
          token_hash bytea unique);
        insert into account (name, role) values ('admin', 'admin')
        """,
    ),
    db.step(
      "create_product",
      """
        create table product (
          id bigserial primary key,
          sku text not null unique,
          name text not null,
          standard_price numeric(9, 2) not null check (standard_price >= 0))
        """,
    ),
    db.step(
      "create_distributor",
      """
        create table distributor (id bigserial primary key, name text not null unique);
        alter table account
          add distributor_id bigint references distributor,
          add check ((role = 'distributor') = (distributor_id is not null))
        """,
    ),
    db.step(
      "create_customer",
      "create table customer (id bigserial primary key, code text not null unique, name text not null)",
    ),
    // A lot is the units of one purchase that have had the same price cuts, and its cost is what
    // was paid for each, less those. It repeats some of its purchase, so that one index finds the
    // oldest unclaimed units.
    db.step(
      "create_purchase",
      """
        create table purchase (
          id bigserial primary key,
          distributor_id bigint not null references distributor,
          reference text not null,
          sku text not null references product (sku),
          quantity integer not null check (quantity > 0),
          unit_price numeric(9, 2) not null check (unit_price >= 0),
          purchased_on date not null,
          unique (distributor_id, reference),
          unique (id, distributor_id, sku, purchased_on));
        create index purchase_by_distributor on purchase (distributor_id, id);
        create table lot (
          id bigserial primary key,
          distributor_id bigint not null,
          purchase_id bigint not null,
          sku text not null,
          purchased_on date not null,
          cost numeric(9, 2) not null check (cost >= 0),
          units integer not null,
          claimed integer not null default 0,
          constraint unit_is_claimed_once check (claimed between 0 and units),
          foreign key (purchase_id, distributor_id, sku, purchased_on)
            references purchase (id, distributor_id, sku, purchased_on) on delete cascade);
        create index lot_by_purchase on lot (purchase_id);
        create index unclaimed_lot on lot (distributor_id, sku, purchased_on, purchase_id)
          where claimed < units
        """,
    ),
    db_rules.always(
      "lots_add_up_to_purchase",
      "purchase",
      "quantity = (select coalesce(sum(units), 0) from lot where purchase_id = purchase.id)",
    ),
    db_rules.on_update("purchase_is_final", "purchase", "false"),
    db_rules.on_update(
      "lot_keeps_its_cost",
      "lot",
      "new.cost = old.cost and new.purchase_id = old.purchase_id",
    ),
    db.step(
      "create_price_cut",
      """
        create table price_cut (
          id bigserial primary key,
          distributor_id bigint not null references distributor,
          purchase_id bigint not null references purchase on delete cascade,
          reference text not null,
          quantity integer not null check (quantity > 0),
          from_price numeric(9, 2) not null,
          to_price numeric(9, 2) not null check (to_price < from_price),
          cut_on date not null,
          amount numeric(18, 2) not null generated always as (quantity * (from_price - to_price)) stored,
          unique (purchase_id, reference));
        alter table lot add cut_on date
        """,
    ),
    db_rules.always(
      "lots_allow_for_price_cuts",
      "purchase",
      """
        quantity * unit_price
          - (select coalesce(sum(amount), 0) from price_cut where purchase_id = purchase.id)
          = (select coalesce(sum(units * cost), 0) from lot where purchase_id = purchase.id)
        """,
    ),
    db.step(
      "create_approval",
      """
        create table approval (
          id bigserial primary key,
          reference text not null unique,
          customer text not null references customer (code),
          sku text not null references product (sku),
          price numeric(9, 2) not null check (price >= 0),
          starts_on date not null,
          ends_on date not null check (ends_on >= starts_on),
          is_closed boolean not null default false,
          quantity_limit integer not null,
          used integer not null default 0,
          remaining integer not null generated always as (quantity_limit - used) stored,
          constraint limit_holds check (used between 0 and quantity_limit));
        create index approval_by_customer on approval (customer, sku);
        create table approval_share (
          approval_id bigint not null references approval,
          distributor_id bigint not null references distributor,
          primary key (approval_id, distributor_id));
        create index share_by_distributor on approval_share (distributor_id, approval_id)
        """,
    ),
    db_rules.on_update(
      "approval_keeps_its_terms",
      "approval",
      """
        new.customer = old.customer and new.sku = old.sku and new.price = old.price
          and new.starts_on = old.starts_on
        """,
    ),
    // A resale's customer and SKU are as the distributor sent them, so they may not exist. A match
    // is some of its units, from one lot and under one approval.
    db.step(
      "create_claim",
      """
        create table claim (
          id bigserial primary key,
          distributor_id bigint not null references distributor,
          reference text not null,
          credit numeric(19, 2) not null default 0,
          unique (distributor_id, reference));
        create table resale (
          id bigserial primary key,
          distributor_id bigint not null references distributor,
          reference text not null,
          customer text not null,
          sku text not null,
          quantity integer not null check (quantity > 0),
          sold_on date not null,
          returned integer not null default 0 check (returned >= 0),
          unique (distributor_id, reference));
        create table resale_match (
          id bigserial primary key,
          distributor_id bigint not null,
          claim_id bigint not null references claim,
          resale_id bigint not null references resale,
          approval_id bigint not null,
          lot_id bigint not null references lot,
          quantity integer not null check (quantity > 0),
          unit_credit numeric(9, 2) not null,
          returned integer not null default 0 check (returned between 0 and quantity),
          live integer not null generated always as (quantity - returned) stored,
          foreign key (approval_id, distributor_id) references approval_share);
        create index match_by_claim on resale_match (claim_id);
        create index match_by_resale on resale_match (resale_id);
        create index match_by_approval on resale_match (approval_id);
        create index match_by_lot on resale_match (lot_id)
        """,
    ),
    // A reversal is the units of a return that came back from one match.
    db.step(
      "create_return",
      """
        create table customer_return (
          id bigserial primary key,
          distributor_id bigint not null references distributor,
          claim_id bigint not null references claim,
          resale_id bigint not null references resale,
          reference text not null,
          quantity integer not null check (quantity > 0),
          returned_on date not null,
          unique (distributor_id, reference));
        create index return_by_resale on customer_return (resale_id);
        alter table resale_match add unique (id, unit_credit);
        create table reversal (
          distributor_id bigint not null references distributor,
          claim_id bigint not null references claim,
          return_id bigint not null references customer_return,
          match_id bigint not null,
          quantity integer not null check (quantity > 0),
          unit_credit numeric(9, 2) not null,
          primary key (return_id, match_id),
          constraint reverses_what_was_earned
            foreign key (match_id, unit_credit) references resale_match (id, unit_credit));
        create index reversal_by_claim on reversal (claim_id);
        create index reversal_by_match on reversal (match_id)
        """,
    ),
    db.step(
      "create_credit",
      """
        alter table claim
          add received_at timestamptz not null default now(),
          add sent jsonb not null,
          add answer jsonb not null default '\{}';
        create index claim_by_distributor on claim (distributor_id, id);
        create table credit (
          distributor_id bigint not null references distributor,
          number bigint not null,
          claim_id bigint not null unique references claim,
          amount numeric(19, 2) not null check (amount <> 0),
          issued_at timestamptz not null default now(),
          primary key (distributor_id, number))
        """,
    ),
    // With `unit_is_claimed_once` and `limit_holds`, these two keep live claims within what was
    // bought and what was approved.
    db_rules.always(
      "lot_counts_live_claims",
      "lot",
      "claimed = (select coalesce(sum(live), 0) from resale_match where lot_id = lot.id)",
    ),
    db_rules.always(
      "approval_counts_live_claims",
      "approval",
      "used = (select coalesce(sum(live), 0) from resale_match where approval_id = approval.id)",
    ),
    db_rules.always(
      "resale_is_credited_once",
      "resale",
      """
        returned = (select coalesce(sum(quantity), 0) from customer_return where resale_id = resale.id)
          and quantity - returned
            >= (select coalesce(sum(live), 0) from resale_match where resale_id = resale.id)
        """,
    ),
    db_rules.on_insert(
      "match_is_supported",
      "resale_match",
      """
        exists (
          select 1 from resale, approval, lot
          where resale.id = new.resale_id and approval.id = new.approval_id and lot.id = new.lot_id
            and resale.distributor_id = new.distributor_id and lot.distributor_id = new.distributor_id
            and approval.customer = resale.customer and approval.sku = resale.sku
            and resale.sold_on between approval.starts_on and approval.ends_on
            and not approval.is_closed
            and lot.sku = resale.sku and lot.purchased_on <= resale.sold_on
            and new.unit_credit = greatest(lot.cost - approval.price, 0))
        """,
    ),
    db_rules.on_update(
      "match_is_only_returned",
      "resale_match",
      """
        (new.claim_id, new.resale_id, new.approval_id, new.lot_id, new.quantity, new.unit_credit)
          = (old.claim_id, old.resale_id, old.approval_id, old.lot_id, old.quantity, old.unit_credit)
        """,
    ),
    db_rules.always(
      "match_counts_reversals",
      "resale_match",
      "returned = (select coalesce(sum(quantity), 0) from reversal where match_id = resale_match.id)",
    ),
    db_rules.always(
      "claim_adds_up",
      "claim",
      """
        credit = (select coalesce(sum(amount), 0) from credit where claim_id = claim.id)
          and credit
            = (select coalesce(sum(quantity * unit_credit), 0) from resale_match where claim_id = claim.id)
            - (select coalesce(sum(quantity * unit_credit), 0) from reversal where claim_id = claim.id)
        """,
    ),
    db_rules.on_update("credit_is_final", "credit", "false"),
    // Gaps in a shared count would tell one distributor how much the others buy and claim. So the
    // ids that it sees come from a block of its own, in which distributor 2's first is 2000000001.
    // Older rows keep their ids, which still sort first.
    db.step(
      "count_ids_for_each_distributor",
      """
        create table id_count (
          distributor_id bigint not null references distributor,
          table_name text not null,
          taken bigint not null check (taken < 1000000000),
          primary key (distributor_id, table_name));
        create function take_distributors_id() returns trigger language plpgsql as $$
          begin
            insert into id_count values (new.distributor_id, tg_table_name, 1)
            on conflict (distributor_id, table_name) do update set taken = id_count.taken + 1
            returning distributor_id * 1000000000 + taken into new.id;
            return new;
          end $$
        """,
    ),
    db.step(
      "give_purchases_own_ids",
      "create trigger own_id before insert on purchase for each row execute function take_distributors_id()",
    ),
    db.step(
      "give_price_cuts_own_ids",
      "create trigger own_id before insert on price_cut for each row execute function take_distributors_id()",
    ),
    db.step(
      "give_claims_own_ids",
      "create trigger own_id before insert on claim for each row execute function take_distributors_id()",
    ),
    // `match_is_supported` only looks at a new match. These two keep it supported when its approval
    // or its resale changes.
    db_rules.on_update(
      "approval_covers_live_claims",
      "approval",
      """
        new.ends_on >= old.ends_on or not exists (
          select 1 from resale_match join resale on resale.id = resale_match.resale_id
          where resale_match.approval_id = new.id and resale_match.live > 0
            and resale.sold_on > new.ends_on)
        """,
    ),
    db_rules.on_update(
      "corrected_resale_fits_its_matches",
      "resale",
      """
        (new.distributor_id, new.reference) = (old.distributor_id, old.reference)
          and ((new.customer, new.sku, new.sold_on) = (old.customer, old.sku, old.sold_on)
            or not exists (
              select 1 from resale as saved
                join resale_match on resale_match.resale_id = saved.id
                join approval on approval.id = resale_match.approval_id
                join lot on lot.id = resale_match.lot_id
              where saved.id = new.id
                and not (approval.customer = saved.customer and approval.sku = saved.sku
                  and saved.sold_on between approval.starts_on and approval.ends_on
                  and lot.purchased_on <= saved.sold_on)))
        """,
    ),
    // A return takes credit back only from its own resale, and for no more units than came back.
    db_rules.on_insert(
      "reversal_is_of_returned_units",
      "reversal",
      """
        exists (
          select 1 from customer_return, resale_match
          where customer_return.id = new.return_id and resale_match.id = new.match_id
            and resale_match.resale_id = customer_return.resale_id
            and customer_return.claim_id = new.claim_id
            and customer_return.quantity
              >= (select sum(quantity) from reversal where return_id = new.return_id))
        """,
    ),
    db_rules.on_insert(
      "credit_is_claimants_next",
      "credit",
      """
        exists (select 1 from claim where id = new.claim_id and distributor_id = new.distributor_id)
          and (new.number = 1 or exists (
            select 1 from credit where distributor_id = new.distributor_id and number = new.number - 1))
        """,
    ),
    // These rows are what stops a claim or a return from counting twice, and what has been paid.
    db_rules.on_update("return_is_final", "customer_return", "false"),
    db_rules.on_update("reversal_is_final", "reversal", "false"),
    db_rules.on_delete("claim_is_kept", "claim", "false"),
    db_rules.on_delete("match_is_kept", "resale_match", "false"),
    db_rules.on_delete("return_is_kept", "customer_return", "false"),
    db_rules.on_delete("reversal_is_kept", "reversal", "false"),
    db_rules.on_delete("credit_is_kept", "credit", "false"),
    // An account has one token, and the first admin's is ADMIN_TOKEN.
    db.step(
      "keep_first_admins_token_a_setting",
      """
        update account set token_hash = null where id = 1;
        alter table account
          add constraint first_admin_has_one_token check (id <> 1 or token_hash is null)
        """,
    ),
    // Billing has paid a cut, so it can't be changed, or go as a side effect of another deletion.
    db.step(
      "keep_price_cuts",
      """
        alter table price_cut
          drop constraint price_cut_purchase_id_fkey,
          add constraint price_cut_purchase_id_fkey foreign key (purchase_id) references purchase
        """,
    ),
    db_rules.on_update("price_cut_is_final", "price_cut", "false"),
    // Each cut moves its units to a lot of its own, so a purchase's cuts and lots are in the same
    // order. An older build can't record a cut after this.
    db.step(
      "link_lots_to_their_cuts",
      """
        alter table lot
          add cut_id bigint unique references price_cut on delete cascade,
          add constraint cut_lot_has_its_cut check ((cut_id is null) = (cut_on is null)) not valid;
        update lot set cut_id = cut.id
        from (select id, purchase_id, rank() over (partition by purchase_id order by id) from lot
            where cut_on is not null) made
          join (select id, purchase_id, rank() over (partition by purchase_id order by id)
            from price_cut) cut using (purchase_id, rank)
        where lot.id = made.id
        """,
    ).block_rollback(),
    // A source is the units that a cut took from one lot.
    db.step(
      "create_cut_source",
      """
        create table cut_source (
          distributor_id bigint not null references distributor,
          cut_id bigint not null references price_cut on delete cascade,
          lot_id bigint not null references lot,
          units integer not null check (units > 0),
          primary key (cut_id, lot_id));
        create index source_by_lot on cut_source (lot_id)
        """,
    ),
    db.step("find_sources_of_earlier_cuts", find_sources_of_earlier_cuts),
    // With these, a cut that's withdrawn can only give its units back to where it took them from.
    db_rules.always(
      "cut_has_its_sources",
      "price_cut",
      "quantity = (select coalesce(sum(units), 0) from cut_source where cut_id = price_cut.id)",
    ),
    db_rules.always(
      "lot_loses_units_only_to_cuts",
      "lot",
      """
        units + (select coalesce(sum(units), 0) from cut_source where lot_id = lot.id) = coalesce(
          (select quantity from price_cut where id = lot.cut_id),
          (select quantity from purchase where id = lot.purchase_id))
        """,
    ),
    db_rules.on_update("cut_source_is_final", "cut_source", "false"),
    // A count is one line of a stock report. It repeats some of its report, so that one index finds
    // a product's counts. An older build would match resales as if there were none.
    db.step(
      "create_stock_report",
      """
        create table stock_report (
          id bigint primary key,
          distributor_id bigint not null references distributor,
          reference text not null,
          counted_on date not null,
          unique (distributor_id, reference),
          unique (distributor_id, id, counted_on));
        create trigger own_id before insert on stock_report
          for each row execute function take_distributors_id();
        create table stock_count (
          distributor_id bigint not null,
          report_id bigint not null,
          counted_on date not null,
          sku text not null references product (sku),
          on_hand integer not null check (on_hand >= 0),
          position integer not null,
          primary key (report_id, sku),
          foreign key (distributor_id, report_id, counted_on)
            references stock_report (distributor_id, id, counted_on) on delete cascade);
        create index count_by_product on stock_count (distributor_id, sku, counted_on)
        """,
    ).block_rollback(),
    // These begin with the SKU, so that no lookup by a reference or an id is planned on them.
    db.step(
      "index_purchases_by_product",
      "create index concurrently if not exists purchase_by_product on purchase (sku, distributor_id)",
    ),
    db.step(
      "index_resales_by_product",
      "create index concurrently if not exists resale_by_product on resale (sku, distributor_id)",
    ),
    // A match keeps its purchase's price at the time, for its return to show. No price had changed
    // before this. An older build can't save a match after it.
    db.step(
      "save_what_matches_paid",
      """
        alter table resale_match add paid numeric(9, 2);
        update resale_match set paid = purchase.unit_price
        from lot join purchase on purchase.id = lot.purchase_id where lot.id = resale_match.lot_id;
        alter table resale_match alter paid set not null
        """,
    ).block_rollback(),
    db_rules.on_update("match_keeps_what_was_paid", "resale_match", "new.paid = old.paid"),
    // Billing may correct the price of a purchase that has no cuts. It then has one lot, and
    // `lots_allow_for_price_cuts` keeps that at the same price.
    db_rules.on_update(
      "purchase_is_only_repriced",
      "purchase",
      """
        (new.id, new.distributor_id, new.reference, new.sku, new.quantity, new.purchased_on)
          = (old.id, old.distributor_id, old.reference, old.sku, old.quantity, old.purchased_on)
        """,
    ),
    db_rules.on_update(
      "lot_keeps_its_cost_under_cuts",
      "lot",
      """
        new.purchase_id = old.purchase_id and (new.cost = old.cost
          or not exists (select 1 from price_cut where purchase_id = new.purchase_id))
        """,
    ),
    // A credit took its units from what was `paid` down to the approved price, so they can't get
    // cheaper while it's live. A join to the approval would make all claims take turns to commit.
    db_rules.on_update(
      "lot_cost_covers_live_credits",
      "lot",
      """
        new.cost >= old.cost or not exists (
          select 1 from resale_match
          where lot_id = new.id and live > 0 and unit_credit > 0 and paid > new.cost)
        """,
    ),
    db_rules.drop("purchase_is_final"),
    db_rules.drop("lot_keeps_its_cost"),
    // A return that's sent again for more gets another row, which counts on from the last one's
    // units. So none of them is accepted twice. An older build fails on a reference that has two.
    db.step(
      "count_units_under_a_return",
      "alter table customer_return add accepted_before integer not null default 0",
    ),
    db.step(
      "index_parts_of_returns",
      """
        create unique index concurrently if not exists returned_unit_counts_once
          on customer_return (distributor_id, reference, accepted_before)
        """,
    ),
    db_rules.on_insert(
      "return_follows_its_last_part",
      "customer_return",
      """
        new.accepted_before = 0 or (new.resale_id, new.returned_on, new.accepted_before) = (
          select resale_id, returned_on, accepted_before + quantity from customer_return
          where distributor_id = new.distributor_id and reference = new.reference
            and accepted_before < new.accepted_before
          order by accepted_before desc limit 1)
        """,
    ),
    db.step(
      "let_returns_have_parts",
      "alter table customer_return drop constraint customer_return_distributor_id_reference_key",
    ).block_rollback(),
  ]
}

// The rows say how many units each lot has lost, but not to which cut. So each cut in turn takes
// them from the oldest lots at its price, as it did when it was entered. It has to leave those that
// were claimed at the time, and all that's known of that is that it came before any claim on its
// own lot or a later cut's.
const find_sources_of_earlier_cuts: Sql = """
  create temporary table before_claim on commit drop as
    select lot_id, claim_id,
      sum(sum(quantity)) over (partition by lot_id order by claim_id) - sum(quantity) as claimed
    from (select lot_id, claim_id, quantity from resale_match
      union all select lot_id, reversal.claim_id, -reversal.quantity
      from reversal join resale_match on resale_match.id = match_id) change
    group by lot_id, claim_id;
  create index on before_claim (lot_id, claim_id);
  do $$
    declare cut record; source record; share integer;
    begin
      for cut in
        select price_cut.*, min((select min(claim_id) from resale_match where lot_id = lot.id))
          over (partition by lot.purchase_id order by lot.id desc) as later_claim
        from price_cut join lot on cut_id = price_cut.id order by price_cut.id
      loop
        for source in
          select lot.id, coalesce(price_cut.quantity, purchase.quantity)
            - (select coalesce(sum(units), 0) from cut_source where lot_id = lot.id)
            - greatest(lot.units, (select max(claimed) from before_claim
              where lot_id = lot.id and claim_id >= cut.later_claim)) as spare
          from lot join purchase on purchase.id = lot.purchase_id
            left join price_cut on price_cut.id = lot.cut_id
          where lot.purchase_id = cut.purchase_id and cost = cut.from_price order by lot.id
        loop
          share := least(source.spare, cut.quantity);
          continue when share = 0;
          insert into cut_source values (cut.distributor_id, cut.id, source.id, share);
          cut.quantity := cut.quantity - share;
        end loop;
      end loop;
    end $$
  """
