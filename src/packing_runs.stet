// A packing run plans the next box of every household at once, whatever its delivery day. Packing a
// route at a time would let Monday's reserves use up Tuesday's daily meals.
import json { Json }
import sql { Row }
import time { Date }
import server/db { Tx }
import server/http
import server/verbs { Verbs }
import ./access { Kitchen }
import ./boxes { BoxRow, LineRow }
import ./calendar
import ./dishes
import ./homes
import ./households { Household }
import ./menu { Menu, MenuDish }
import ./next_box { NextBox }
import ./packing { Need, Packed }
import ./reserves { Demand }
import ./restock

pub fn add_routes(edit router: http.Router<Text>) {
  router.with(homes.long_request, group => group.change("POST /packing-runs", start_run))
}

type Cause = stock | space

// The meals that a household should have had in its box, and didn't get.
data Shortfall { household_id: Int, due_on: Date, daily: Int, reserve: Int, cause: Cause }

// `unpack` has the sealed boxes whose reserve is needed for daily meals. Only the kitchen can free
// those.
pub data Summary is Json { boxes: Int, meals: Int, short: List<Shortfall>, unpack: List<Int> }

data Plan { next: NextBox, packed: Packed }

fn Plan.size(self) -> Int { @packed.daily.sum() + @packed.reserve.sum() }

fn Plan.shortfall(self) -> Shortfall? {
  daily = @next.need.daily.missing() - @packed.daily.sum()
  reserve = @next.need.reserve.missing() - @packed.reserve.sum()
  if daily == 0 and reserve == 0 { return none }

  cause: Cause = if @size() == @next.need.room { :space } else { :stock }
  Shortfall {
    household_id: @next.household_id,
    due_on: calendar.date_of(@next.due_on),
    daily,
    reserve,
    cause,
  }
}

fn Plan.demand(self, packed_from: [MenuDish]) -> Demand {
  Demand {
    excludes: @next.need.excludes,
    planned: @packed.lines(packed_from).filter(line => line.purpose is :daily),
    lacks: min(@next.need.daily.missing(), @next.need.room) - @packed.daily.sum(),
  }
}

fn start_run(_: Kitchen, edit tx: Tx) -> Summary { run(edit tx) }

// Replaces every box that isn't sealed, and brings forward the sealed ones that are needed sooner.
pub fn run(edit tx: Tx) -> Summary {
  menu = dishes.load_menu(edit tx)
  due = boxes_due(edit tx, households.active(edit tx), menu)
  in_stock = menu.dishes.filter(dish => dish.available > 0)
  packed = packing.pack(needs_of(due, restock.next_day(edit tx)), in_stock)

  plans = List.filled_by(due.size, at => Plan { next: due[at], packed: packed[at] })
  save(edit tx, plans.filter(plan => plan.size() > 0 or plan.next.goes_even_if_empty), in_stock)
  bring_forward(edit tx, due)
  Summary {
    boxes: plans.count(plan => plan.size() > 0),
    meals: plans.sum(plan => plan.size()),
    short: plans.filter_map(plan => plan.shortfall()),
    unpack: reserves_needed(edit tx, plans.map(plan => plan.demand(in_stock))),
  }
}

fn needs_of(due: [NextBox], restock_on: Date?) -> List<Need> {
  due.map(next => {
    Need { ..next.need, is_urgent: restock_on is some(date) and next.due_on < date.day_number() }
  })
}

fn reserves_needed(edit tx: Tx, demands: [Demand]) -> List<Int> {
  if demands.all(demand => demand.lacks == 0) { return [] }

  household_ids = tx.all<Int>("select distinct household_id from {access.sealed_boxes()}")
  sealed = boxes.load(edit tx, household_ids).filter(box => box.is_sealed)
  reserves.needed_back(sealed, demands, dishes.load_unpacked(edit tx))
}

// Only this many histories are in memory at a time.
const batch_size = 100

// The soonest is first, which gives it the odd meal in a shortage.
pub fn boxes_due(
  edit tx: Tx,
  active: [Household],
  menu: Menu,
  ignored_box: Int? = none,
) -> List<NextBox> {
  today = calendar.today()
  var due = List<NextBox>()
  for batch in active.chunks(batch_size) {
    waiting = boxes.load(edit tx, batch.map(household => household.id))
    for home in homes.load(edit tx, batch) {
      sealed = waiting.filter(
        box => box.household_id == home.id and box.is_sealed and ignored_box != box.id
      )
      if next_box.for_home(home, sealed, menu, today) is some(next) { due.push(next) }
    }
  }

  due.sort_by(next => next.due_on)
  due
}

data NewBox is Row { household_id: Int, due_on: Date }

fn save(edit tx: Tx, plans: [Plan], packed_from: [MenuDish]) {
  unsealed = access.unsealed_boxes()
  tx.execute("delete from {unsealed}")
  _ = tx.insert_all(unsealed, plans.map(plan => {
    NewBox { household_id: plan.next.household_id, due_on: calendar.date_of(plan.next.due_on) }
  }))

  box_ids = Map.of(tx.all<BoxRow>("select * from {unsealed}"), box => (box.household_id, box.id))
  lines = plans.flat_map(plan => {
    box_id = box_ids[plan.next.household_id]
    plan.packed.lines(packed_from).map(meals => LineRow { box_id, meals })
  })

  _ = tx.insert_all(access.lines_to_pack(), lines)
}

fn bring_forward(edit tx: Tx, due: [NextBox]) {
  sealed = access.sealed_boxes()
  dates = Map.of(due, next => (next.household_id, calendar.date_of(next.due_on)))
  for box in tx.all<BoxRow>("select * from {sealed} order by id") {
    if dates.get(box.household_id) is some(date) and date < box.due_on {
      tx.must_change("update {sealed} set due_on = {date} where id = {box.id}")
    }
  }
}
