// The kitchen's dishes, what's in them and how many there are.
import error
import json { Json }
import sql { Row }
import server/db { Page, Tx }
import server/http { Created }
import server/row_ids { Id }
import server/verbs { Verbs }
import ./access { Dishes, Driver, Kitchen, Worker }
import ./calls
import ./excluded_dishes
import ./homes
import ./ingredients { Names }
import ./inputs { Name, Paging }
import ./meals { Meals }
import ./menu { Menu, MenuDish }
import ./packing_runs

pub fn add_routes(edit router: http.Router<Text>) {
  router.read("GET /dishes", list_dishes)
  router.query("GET /dishes/:id", show_dish)
  router.change("POST /dishes", add_dish)
  router.change("PUT /dishes/:id/ingredients", correct_recipe)
  router.with(homes.long_request, group => group.change("PUT /dishes/:id/count", recount))
}

type Stock = Int where 0 <= it <= 1_000_000

data Dish is Json, Row {
  id: Id<Dishes>,
  name: Text,
  ingredients: List<Text>,
  count: Stock,  // All that haven't been delivered, including those in boxes.
  packed: Int,
  sealed: Int,  // Those of the packed meals that a run can no longer move.
}

fn dish_rows() -> sql.Rows<Dish> {
  """
    select id, name, count, coalesce(packed, 0) as packed, coalesce(sealed, 0) as sealed,
      array(select ingredient from {access.recipes()} recipe
        where recipe.dish_id = dish.id order by ingredient) as ingredients
    from {access.dishes()} dish
    left join (
      select dish_id, sum(line.count) as packed, sum(line.count) filter (where is_sealed) as sealed
      from {access.box_lines()} line join {access.boxes()} box on box.id = line.box_id
      group by dish_id
    ) boxed on boxed.dish_id = dish.id
    """
}

fn find(edit tx: Tx, id: Int) -> Dish { error.found(tx.find<Dish>(dish_rows(), id)) }

// Fails with 400 unless each of these is a dish's id. No dish is ever deleted, so they stay valid.
pub fn require_known(edit tx: Tx, ids: [Int]) {
  known = tx.all<Int>("select id from {access.dishes()} where id = any({ids})")
  if ids.first_where(id => not known.has(id)) is some(unknown) {
    fail error.bad_request("there's no dish {unknown}", code: "unknown_dish")
  }
}

fn list_dishes(_: Worker, paging: Paging) -> Page<Dish> {
  db.page<Dish>(dish_rows(), "id", paging.page())
}

fn show_dish(_: Worker, edit tx: Tx, id: Int) -> Dish { find(edit tx, id) }

// A dish with no ingredients would pass every exclusion.
type Recipe = Names where not it.is_empty(), "can't be empty"

data NewDish is Json { name: Name, ingredients: Recipe, count: Stock = 0 }

fn add_dish(kitchen: Kitchen, edit tx: Tx, new: NewDish) -> Created<Dish> {
  id = tx.execute_one<Int>("""
    insert into {access.editable_dishes(kitchen)} (name, count) values ({new.name}, {new.count})
    on conflict (name) do nothing returning id
    """)
    else fail error.conflict("another dish has that name", code: "name_taken")

  save_recipe(kitchen, edit tx, id, new.ingredients)
  Created(find(edit tx, id))
}

data Correction is Json { ingredients: Recipe }

// This also applies to meals that are already in boxes and freezers. A new recipe is a new dish.
fn correct_recipe(kitchen: Kitchen, edit tx: Tx, id: Int, correction: Correction) -> Dish {
  _ = find(edit tx, id)
  excluding_before = excluded_dishes.households_excluding(edit tx, id)
  save_recipe(kitchen, edit tx, id, correction.ingredients)
  newly_excluding = excluded_dishes.households_excluding(edit tx, id).difference(excluding_before)
  calls.raise_if_in_home(edit tx, household_ids: newly_excluding.keys(), dish_ids: [id])
  find(edit tx, id)
}

data RecipeRow is Row { dish_id: Int, ingredient: Text }

fn save_recipe(kitchen: Kitchen, edit tx: Tx, dish_id: Int, recipe: Recipe) {
  names = ingredients.look_up(edit tx, recipe)
  excluded_dishes.end_for_dish(edit tx, dish_id, kept: names)
  recipes = access.editable_recipes(kitchen)
  tx.execute("delete from {recipes} where dish_id = {dish_id} and ingredient <> all({names})")
  rows = names.map(ingredient => RecipeRow { dish_id, ingredient })
  _ = tx.insert_all(recipes, rows, on_conflict: "do nothing")
}

data Recount is Json { count: Stock }

fn recount(kitchen: Kitchen, edit tx: Tx, id: Int, new: Recount) -> Dish {
  tx.must_change("update {access.editable_dishes(kitchen)} set count = {new.count} where id = {id}")
  fit_boxes_to_counts(edit tx)
  find(edit tx, id)
}

// Takes delivered meals off the kitchen's count. Going in the order of the ids keeps two drivers
// from deadlocking.
pub fn withdraw(driver: Driver, edit tx: Tx, lines: [Meals]) {
  for line in lines.sorted_by(line => line.dish_id) {
    changed = tx.execute_and_count("""
      update {access.dishes_to_withdraw(driver)} set count = count - {line.count}
      where id = {line.dish_id} and count >= {line.count}
      """)
    if changed == 0 {
      fail error.conflict(
        "the kitchen's count of dish {line.dish_id} is lower than that",
        code: "not_in_stock",
      )
    }
  }
}

// Call this after lowering a count. Unsealed boxes give way, by being planned again. Sealed ones
// can't, since their meals are really in them.
pub fn fit_boxes_to_counts(edit tx: Tx) {
  overdrawn = tx.all<Dish>("select * from {dish_rows()} dish where packed > count")
  if overdrawn.first_where(dish => dish.sealed > dish.count) is some(dish) {
    fail error.conflict(
      "sealed boxes hold {dish.sealed} of dish {dish.id}, so unpack some first",
      code: "in_sealed_boxes",
    )
  }

  if not overdrawn.is_empty() { _ = packing_runs.run(edit tx) }
}

// The dishes, with only the meals that are in no box as available.
pub fn load_unpacked(edit tx: Tx) -> List<MenuDish> {
  tx.all<MenuDish>("select *, count - packed as available from {dish_rows()} dish order by id")
}

pub fn load_menu(edit tx: Tx) -> Menu {
  Menu {
    dishes: tx.all<MenuDish>(
      "select *, count - sealed as available from {dish_rows()} dish order by id"
    ),
  }
}
