// The boxes that are waiting to be delivered.
import error
import json { Json }
import sql { Row }
import time { Date }
import server/db { Page, Tx }
import server/http
import server/row_ids { Id }
import server/verbs { Verbs }
import ./access { Dishes, Households, Kitchen, Worker }
import ./calendar { Day }
import ./dishes
import ./homes { Home }
import ./households { Household }
import ./inputs { Paging }
import ./inspection { MealBox }
import ./meals { Meals }
import ./menu { DishCount, Menu, NamedMeals, is_safe }
import ./reserve_checks

pub fn add_routes(edit router: http.Router<Text>) {
  router.with(homes.long_request, group => group.query("GET /boxes", list_boxes))
  router.query("GET /boxes/:id", show_box)
  router.with(homes.long_request, group => group.change("POST /boxes/:id/seal", seal))
  router.change("DELETE /boxes/:id", unpack)
}

// ## Loading

pub data BoxRow is Row { id: Int, household_id: Int, due_on: Date, is_sealed: Bool }
pub data LineRow is Row { box_id: Int, meals: Meals }

// Returns these households' boxes, oldest first.
pub fn load(edit tx: Tx, household_ids: [Int]) -> List<MealBox> {
  rows = tx.all<BoxRow>(
    "select * from {access.boxes()} where household_id = any({household_ids}) order by id"
  )
  var boxes = Map.of(rows, row => (row.id, row.without_meals()))
  lines = tx.all<LineRow>(
    "select * from {access.box_lines()} where box_id = any({boxes.keys()}) order by purpose, dish_id"
  )
  for line in lines { boxes[line.box_id].meals.push(line.meals) }
  boxes.values()
}

fn BoxRow.without_meals(self) -> MealBox {
  MealBox {
    id: @id,
    household_id: @household_id,
    due_on: @due_on.day_number(),
    is_sealed: @is_sealed,
    meals: [],
  }
}

fn find_row(edit tx: Tx, id: Int) -> BoxRow { error.found(tx.find<BoxRow>(access.boxes(), id)) }

pub fn find(edit tx: Tx, id: Int) -> MealBox {
  household_id = find_row(edit tx, id).household_id
  load(edit tx, [household_id]).filter(box => box.id == id)[0]
}

// The reserve lines of every sealed box.
pub fn sealed_reserves(edit tx: Tx) -> List<Meals> {
  tx.all<Meals>("""
    select line.* from {access.box_lines()} line join {access.boxes()} box on box.id = line.box_id
    where is_sealed and purpose = 'reserve'
    """)
}

// ## Showing

// All that the packer and the driver need to know.
pub data Slip is Json {
  id: Int,
  household_id: Id<Households>,
  name: Text,
  address: Text,
  due_on: Date,
  is_sealed: Bool,
  is_expected: Bool,  // False if the client has since gone away or been paused.
  meals: List<NamedMeals>,
  hold_back: List<NamedMeals>,
  move_to_daily: List<DishCount>,
  take_away: List<DishCount>,
  needs_check: Bool,
}

fn slip_for(box: MealBox, all_boxes: [MealBox], home: Home, menu: Menu, today: Day) -> Slip {
  // The driver is told to leave nothing that's excluded.
  claim every line in result.meals {
    any dish in menu.dishes {
      Id<Dishes>(dish.id) == line.dish_id and is_safe(dish, home.profile.excludes)
    }
  }

  // It all fits beside the estimate and the household's earlier boxes.
  claim result.meals.sum(line => line.count) <= inspection.room_after(
    home.history.estimate(max(box.due_on, today)).freezer,
    all_boxes.filter(other => other.household_id == home.id and other.id < box.id),
    home,
    menu,
  )

  day = box.arrives_on(today)
  estimate = home.history.estimate(day)
  excluded = home.history.excluded_on(day)
  earlier = all_boxes.filter(other => other.household_id == home.id and other.id < box.id)
  verdict =
    box.inspect(home, inspection.after_boxes(estimate.freezer, earlier, home, menu, day), menu)
  Slip {
    id: box.id,
    household_id: Id<Households>(home.id),
    name: home.profile.name,
    address: home.profile.address,
    due_on: calendar.date_of(box.due_on),
    is_sealed: box.is_sealed,
    is_expected: home.expects_box_on(day),
    meals: menu.named_meals(verdict.deliver),
    hold_back: menu.named_meals(verdict.hold_back),
    move_to_daily: menu.named(estimate.freezer.aging_reserve(day, excluded)),
    take_away: menu.named(estimate.excluded_meals(home.history)),
    needs_check: estimate.needs_check(home.history),
  }
}

fn slips(edit tx: Tx, rows: [BoxRow]) -> List<Slip> {
  ids = rows.map(row => row.household_id)
  wanted = tx.all<Household>("select * from {households.rows()} household where id = any({ids})")
  homes_by_id = Map.of(homes.load(edit tx, wanted), home => (home.id, home))
  (boxes, menu, today) = (load(edit tx, ids), dishes.load_menu(edit tx), calendar.today())
  boxes
    .filter(box => rows.any(row => row.id == box.id))
    .map(box => slip_for(box, boxes, homes_by_id[box.household_id], menu, today))
}

data Filter is http.Query { due_by: Date? = none, household_id: Int? = none }

fn list_boxes(_: Worker, edit tx: Tx, filter: Filter, paging: Paging) -> Page<Slip> {
  var rows = access.boxes()
  if filter.due_by is some(date) { rows = rows.where("due_on <= {date}") }
  if filter.household_id is some(id) { rows = rows.where("household_id = {id}") }
  page = tx.page<BoxRow>(rows, "id", paging.page())
  Page { items: slips(edit tx, page.items), next: page.next }
}

fn show_box(_: Worker, edit tx: Tx, id: Int) -> Slip { find_slip(edit tx, id) }

pub fn find_slip(edit tx: Tx, id: Int) -> Slip { slips(edit tx, [find_row(edit tx, id)])[0] }

// ## Sealing

// The kitchen seals a box once it has put the meals in. Later runs then leave those alone.
fn seal(kitchen: Kitchen, edit tx: Tx, id: Int) -> Slip {
  slip = find_slip(edit tx, id)
  if slip.is_sealed { return slip }
  if slip.meals.is_empty() and slip.hold_back.is_empty() {
    fail error.conflict("this box has no meals, and is only there for its slip", code: "empty_box")
  }

  if not slip.is_expected or not slip.hold_back.is_empty() {
    fail error.conflict(
      "this box no longer suits its household, so run the packing again",
      code: "out_of_date",
    )
  }

  tx.must_change("update {access.editable_boxes(kitchen)} set is_sealed = true where id = {id}")
  if not reserve_checks.is_spare(edit tx, find(edit tx, id)) {
    fail error.conflict(
      "this box's reserve is now needed for daily meals, so run the packing again",
      code: "out_of_date",
    )
  }

  Slip { ..slip, is_sealed: true }
}

// Its meals are free for the next run.
fn unpack(kitchen: Kitchen, edit tx: Tx, id: Int) {
  tx.must_change("delete from {access.editable_boxes(kitchen)} where id = {id}")
}
