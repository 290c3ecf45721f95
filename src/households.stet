// The clients' households: their freezers, meal plans and preferences.
import error
import format { Flat }
import json { Json }
import sql { Row }
import server/db { Page, Tx }
import server/http { Created }
import server/row
import server/row_ids { Id }
import server/verbs { Verbs }
import ./access { Coordinator, Households, Worker }
import ./calendar { Weekday }
import ./calls
import ./dishes
import ./excluded_dishes
import ./ingredients
import ./inputs { Name, Note, Paging }

pub fn add_routes(edit router: http.Router<Text>) {
  router.query("GET /households", list_households)
  router.query("GET /households/:id", show_household)
  router.change("POST /households", enroll)
  router.change("PATCH /households/:id", change_profile)
}

type Capacity = Int where 0 <= it <= 500
type MealsPerWeek = Int where 1 <= it <= 21
type ReserveTarget = Int where 0 <= it <= 42
type DishIds = List<Int> where it.size <= 200

pub data Profile is Json, Row {
  name: Name,
  address: Note = "",
  phone: Note = "",
  delivery_day: Weekday,
  freezer_capacity: Capacity,
  meals_per_week: MealsPerWeek = 7,
  reserve_target: ReserveTarget = 3,
  is_active: Bool = true,
  // It has no default, so that nobody is enrolled without being asked.
  excludes: ingredients.Names,
  likes: DishIds = [],
  dislikes: DishIds = [],
}

pub data Household is Row { id: Int, enrolled_at: Moment, profile: Profile }

data HouseholdView is Json { id: Id<Households>, profile: Flat<Profile> }
HouseholdView is row_ids.Searchable { skip profile }

fn Household.view(self) -> HouseholdView {
  HouseholdView { id: Id<Households>(@id), profile: Flat(@profile) }
}

pub fn rows() -> sql.Rows<Household> {
  """
    select household.*,
      array(select ingredient from {access.exclusions()} exclusion
        where exclusion.household_id = household.id order by ingredient) as excludes
    from {access.households()} household
    """
}

pub fn find(edit tx: Tx, id: Int) -> Household { error.found(tx.find<Household>(rows(), id)) }

pub fn active(edit tx: Tx) -> List<Household> {
  tx.all<Household>("select * from {rows()} household where is_active order by id")
}

fn list_households(_: Worker, edit tx: Tx, paging: Paging) -> Page<HouseholdView> {
  page = tx.page<Household>(rows(), "id", paging.page())
  Page { items: page.items.map(household => household.view()), next: page.next }
}

fn show_household(_: Worker, edit tx: Tx, id: Int) -> HouseholdView { find(edit tx, id).view() }

fn enroll(coordinator: Coordinator, edit tx: Tx, new: Profile) -> Created<HouseholdView> {
  check_tastes(edit tx, new)
  id = row.required(tx.execute_one<Int>("""
    insert into {access.editable_households(coordinator)} (name, address, phone, delivery_day,
      freezer_capacity, meals_per_week, reserve_target, is_active, likes, dislikes)
    values ({new.name}, {new.address}, {new.phone}, {new.delivery_day},
      {new.freezer_capacity}, {new.meals_per_week}, {new.reserve_target}, {new.is_active},
      {new.likes}::bigint[], {new.dislikes}::bigint[])
    returning id
    """))
  save_exclusions(coordinator, edit tx, id, new.excludes)
  Created(find(edit tx, id).view())
}

fn change_profile(
  coordinator: Coordinator,
  edit tx: Tx,
  id: Int,
  patch: http.Patch<Profile>,
) -> HouseholdView {
  before = find(edit tx, id).profile
  new = patch.applied_to(before)
  check_tastes(edit tx, new)
  if new.meals_per_week != before.meals_per_week {
    keep_earlier_plan(coordinator, edit tx, id, before)
  }

  tx.must_change("""
    update {access.editable_households(coordinator)}
    set name = {new.name}, address = {new.address}, phone = {new.phone},
      delivery_day = {new.delivery_day}, freezer_capacity = {new.freezer_capacity},
      meals_per_week = {new.meals_per_week}, reserve_target = {new.reserve_target},
      is_active = {new.is_active}, likes = {new.likes}::bigint[], dislikes = {new.dislikes}::bigint[]
    where id = {id}
    """)

  excluded_before = excluded_dishes.of_household(edit tx, id)
  save_exclusions(coordinator, edit tx, id, new.excludes)
  newly_excluded = excluded_dishes.of_household(edit tx, id).difference(excluded_before)
  calls.raise_if_in_home(edit tx, household_ids: [id], dish_ids: newly_excluded.keys())
  find(edit tx, id).view()
}

// Past days are still estimated by the plan that they had. One that's replaced on the day that it
// began never applied, so it isn't kept.
fn keep_earlier_plan(coordinator: Coordinator, edit tx: Tx, id: Int, before: Profile) {
  tx.execute("""
    insert into {access.editable_earlier_plans(coordinator)} (household_id, until_day, meals_per_week)
    values ({id}, {calendar.date_of(calendar.today())}, {before.meals_per_week})
    on conflict do nothing
    """)
}

fn check_tastes(edit tx: Tx, profile: Profile) {
  dishes.require_known(edit tx, profile.likes + profile.dislikes)
  if profile.likes.any(dish_id => profile.dislikes.has(dish_id)) {
    fail error.bad_request("a dish can't be both liked and disliked")
  }
}

data Exclusion is Row { household_id: Int, ingredient: Text }

fn save_exclusions(
  coordinator: Coordinator,
  edit tx: Tx,
  household_id: Int,
  excludes: ingredients.Names,
) {
  names = ingredients.look_up(edit tx, excludes)
  excluded_dishes.end_for_household(edit tx, household_id, kept: names)
  exclusions = access.editable_exclusions(coordinator)
  tx.execute(
    "delete from {exclusions} where household_id = {household_id} and ingredient <> all({names})"
  )
  added = names.map(ingredient => Exclusion { household_id, ingredient })
  _ = tx.insert_all(exclusions, added, on_conflict: "do nothing")
}
