// Holds a running server to rules 1 to 5 from its replies alone, whatever it has been sent. This
// uses none of the server's own rules, so that a slip in one can't hide here too.
import json { Json }
import server/scenarios { TestClient }
import ./meals { Meals }

data Dish is Json { id: Int, ingredients: List<Text>, count: Int }
data Household is Json { id: Int, excludes: List<Text>, freezer_capacity: Int }

pub data Slip is Json {
  id: Int,
  household_id: Int,
  due_on: Text,
  is_sealed: Bool,
  meals: List<Meals>,
  hold_back: List<Meals>,
}

data Shortfall is Json { household_id: Int, daily: Int, cause: Text }

pub type Service { dishes: List<Dish>, households: List<Household>, pub readonly slips: List<Slip> }

fn all_of(admin: TestClient, path: Str) -> Text {
  reply = admin.get("{path}?limit=100")
  expect reply.int_at("items.size") < 100
  reply.json_at("items")
}

pub fn look_at(admin: TestClient) -> Service {
  Service {
    dishes: json.decode<List<Dish>>(all_of(admin, "/dishes")),
    households: json.decode<List<Household>>(all_of(admin, "/households")),
    slips: json.decode<List<Slip>>(all_of(admin, "/boxes")),
  }
}

fn Service.can_eat(self, household_id: Int, dish_id: Int) -> Bool {
  household = @households.filter(household => household.id == household_id)[0]
  dish = @dishes.filter(dish => dish.id == dish_id)[0]
  not dish.ingredients.any(ingredient => household.excludes.has(ingredient))
}

pub fn Service.count_of(self, dish_id: Int) -> Int {
  @dishes.filter(dish => dish.id == dish_id)[0].count
}

pub fn packed_in(slips: [Slip], dish_id: Int) -> Int {
  slips
    .flat_map(slip => slip.meals + slip.hold_back)
    .sum(line => if line.dish_id == dish_id { line.count } else { 0 })
}

pub fn Slip.is_empty(self) -> Bool { @meals.is_empty() and @hold_back.is_empty() }

pub fn Slip.reserve_dishes(self) -> List<Int> {
  @meals.filter(line => line.purpose is :reserve).map(line => line.dish_id)
}

// Rules 1, 2 and 4, which hold at every moment.
pub fn Service.expect_safe(self) {
  for household in @households {
    lines = @slips.filter(slip => slip.household_id == household.id).flat_map(slip => slip.meals)
    expect lines.all(line => @can_eat(household.id, line.dish_id))
    expect lines.sum(line => line.count) <= household.freezer_capacity
  }

  for dish in @dishes { expect packed_in(@slips, dish.id) <= dish.count }
}

// Runs the packing, after which rules 3 and 5 hold too.
pub fn run_packing(admin: TestClient) {
  reply = admin.post("/packing-runs", "")
  short = json.decode<List<Shortfall>>(reply.json_at("short"))
  hungry = short.filter(shortfall => shortfall.daily > 0 and shortfall.cause == "stock")
  service = look_at(admin)
  service.expect_safe()

  wanted = service.dishes.filter(dish => {
    hungry.any(shortfall => service.can_eat(shortfall.household_id, dish.id))
  })

  for dish in wanted { expect packed_in(service.slips, dish.id) == dish.count }
  expect service.slips.all(slip => slip.is_sealed or slip.hold_back.is_empty())
  expect reply.int_at("boxes")
    == service.slips.count(slip => not slip.is_sealed and not slip.is_empty())

  // No reserve is wanted, unless it's sealed and the kitchen is asked to unpack it.
  asked = json.decode<List<Int>>(reply.json_at("unpack"))
  for slip in service.slips {
    has_reserve = (slip.meals + slip.hold_back).any(line => line.purpose is :reserve)
    if asked.has(slip.id) {
      expect slip.is_sealed and has_reserve and not hungry.is_empty()
    } else {
      expect not wanted.any(dish => slip.reserve_dishes().has(dish.id))
    }
  }
}

// Checks the boxes as they are, and that a run then plans boxes that can all be sealed, unless
// they're empty.
pub fn finish(admin: TestClient) {
  look_at(admin).expect_safe()
  run_packing(admin)
  for slip in look_at(admin).slips {
    reply = admin.post("/boxes/{slip.id}/seal", "")
    if slip.is_empty() {
      expect reply.status() == 409 and reply.text_at("code") == "empty_box"
    } else {
      expect reply.status() == 200
    }
  }
}
