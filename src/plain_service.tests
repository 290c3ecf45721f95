// Three real homes and a kitchen, which report all that they do to a running server. After each
// step, its freezers and boxes are compared with the homes. Every client keeps to their plan.
import json { Json }
import time { Date }
import server/scenarios { Reply, TestClient, kill, start, wait }
import ./audit { Slip }
import ./meals { Meals, Purpose }
import ./plain { PlainHome }

pub type Id = Int where 1 <= it <= 3
type Few = Int where 1 <= it <= 4
pub type Many = Int where 1 <= it <= 21
pub type Soon = Int where 1 <= it <= 8

pub type Step =
  | run
  | seal(Id)
  | seal_and_run(Id)
  | deliver(Id)
  | ignore_slip(Id)
  | leave_one(Id, Id, Purpose)
  | close_call(Id)
  | unpack(Id)
  | swap(Id, Many, Id, Few)
  | recount(Id, Many)
  | restock_in(Soon)
  | days_pass(Few)
  | check(Id)
  | eat_everything(Id)
  | fill_with_groceries(Id)
  | no_answer(Id)
  | cancel_trips(Id)
  | discard(Id, Id, Many)
  | exclude(Id, Id)
  | add_to_recipe(Id, Id)
  | replace_exclusions(Id, Id?)
  | replace_recipe(Id, Id)
  | resize(Id, Many)
  | new_plan(Id, Many)
  | trip(Id, Few, Few)
  | pause_or_resume(Id)

// Day 0 is the Monday on which a scene begins. An ingredient's name is its number.
fn date(day: Int) -> Text { "{Date.from_day_number(20_878 + day)}" }
fn names(ingredients: [Int]) -> List<Text> { ingredients.map(number => "{number}") }

const reserve_target = 2

data Client {
  id: Int,
  delivery_day: Int,
  is_active: Bool,
  capacity: Int = 12,
  excludes: List<Int> = [],
  last_drop: Int = -1,
  last_check: Int = 0,
  may_have: Set<Int> = Set(),  // The dishes that the last check listed, or that were left since.
  unsafe_dishes: Set<Int> = Set(),  // The excluded dishes that nobody has called about yet.
  found_bare: Set<Int> = Set(),  // Likewise, the days on which they had run out.
  unanswered: Set<Int> = Set(),  // And those at home on which they didn't come to the door.
  unanswered_while_away: Set<Int> = Set(),
  ever_called_for: Set<Int> = Set(),
  check_life: Int = 28,
  home: PlainHome = PlainHome {},
}

data Dish { recipe: List<Int>, count: Int }
data Trip is Json { id: Int, first_day: Text, last_day: Text }

data Call is Json {
  id: Int,
  household_id: Int,
  reason: Text,
  dish_ids: List<Int> = [],
  days: List<Text> = [],
  revision: Int = 0,
}

pub type Service {
  admin: TestClient,
  clients: Map<Int, Client> = Map(),
  dishes: Map<Int, Dish> = Map(),
  is_freshly_packed: Bool = false,
  keys_used: Int = 0,
  restock_day: Int = 0,
  calls_read: Map<Int, Call> = Map(),  // Each as it was after the last step.
}

pub fn open(take admin: TestClient, counts: [Many; 3]) -> Service {
  var service = Service { admin }
  _ = service.send("POST", "/ingredients", json.object().put("names", names([1, 2, 3])))
  for id in 1..=3 {
    (count, delivery_day, is_active) = (counts[id - 1], if id == 2 { 3 } else { 0 }, id != 3)
    dish = json.object().put("name", "{id}").put("ingredients", names([id])).put("count", count)
    _ = service.send("POST", "/dishes", dish)
    service.dishes[id] = Dish { recipe: [id], count }

    profile = json.object()
      .put("name", "{id}")
      .put("delivery_day", if delivery_day == 0 { "monday" } else { "thursday" })
      .put("freezer_capacity", 12)
      .put("reserve_target", reserve_target)
      .put("is_active", is_active)
      .put("excludes", names([]))
    _ = service.send("POST", "/households", profile)
    service.clients[id] = Client { id, delivery_day, is_active }
  }

  service.take_step(:run)
  service
}

fn Service.send(self, method: Str, path: Str, take body: json.Writer) -> Reply {
  reply = @admin.call(method, path, body.finish())
  expect reply.status() < 300
  reply
}

fn Service.amend(self, id: Int, take patch: json.Writer) {
  _ = @send("PATCH", "/households/{id}", patch)
}

fn Service.report(self, path: Str, lines: List<Meals>) {
  _ = @send("POST", path, json.object().put("meals", lines))
}

pub fn Service.take_step(edit self, step: Step) {
  slips = audit.look_at(@admin).slips
  was_freshly_packed = replace(edit @is_freshly_packed, false)
  match step {
    :run => _ = @run()
    :seal(id) | :seal_and_run(id) => {
      slip = slips.first_where(slip => slip.household_id == id and not slip.is_sealed) else return
      status = @admin.post("/boxes/{slip.id}/seal", "").status()
      if slip.is_empty() {
        expect status == 409 and @try_to_drop(slip) == 400
        return
      }

      expect status == 200 or (status == 409 and not was_freshly_packed)

      // If nothing else is wrong with the box, its reserve is needed, and mustn't get out at all.
      client = @clients[id]
      is_expected = client.is_active and not client.home.away.has(client.arrival(slip))
      if status == 409 and is_expected and slip.hold_back.is_empty() {
        expect @try_to_drop(slip) == 409
      }

      if status == 200 and step is :seal_and_run(_) {
        wanted = @run()
        expect not slip.reserve_dishes().any(dish_id => wanted.has(dish_id))
      }
    }
    :deliver(id) => if slips.first_where(slip => slip.household_id == id) is some(slip) {
      @deliver(slip)
    }
    :ignore_slip(id) => if slips.first_where(slip => slip.household_id == id) is some(slip) {
      @deliver(Slip { ..slip, meals: slip.meals + slip.hold_back })
    }
    :leave_one(id, dish_id, purpose) => {
      sealed = audit.packed_in(slips.filter(slip => slip.is_sealed), dish_id)
      @leave(id, Meals { dish_id, purpose, count: 1 }, is_in_stock: @dishes[dish_id].count > sealed)
    }
    :close_call(id) => for call in @open_calls().filter(call => call.household_id == id) {
      @close(call)
      @clients[id].unsafe_dishes = Set()
      @clients[id].found_bare = Set()
      @clients[id].unanswered = Set()
    }
    :unpack(id) => if slips.first_where(slip => slip.household_id == id) is some(slip) {
      expect @admin.delete("/boxes/{slip.id}").status() == 204
    }
    :swap(id, pick, dish_id, count) => {
      slip = slips.first_where(slip => slip.household_id == id and not slip.is_empty()) else return
      lines = slip.meals + slip.hold_back
      @swap(slips, slip, Meals { ..lines[pick % lines.size], count }, dish_id)
    }
    :recount(id, count) => {
      is_allowed = count >= audit.packed_in(slips.filter(slip => slip.is_sealed), id)
      status = @admin.put("/dishes/{id}/count", json.object().put("count", count).finish()).status()
      expect status == if is_allowed { 200 } else { 409 }
      if is_allowed { @dishes[id].count = count }
    }
    :restock_in(days) => {
      @restock_day = @clients[1].home.day + days
      _ = @send("PUT", "/restock", json.object().put("day", date(@restock_day)))
    }
    :days_pass(days) => {
      kill()
      wait(24h * days)
      start([])
      for id in 1..=3 {
        for _ in 0..days { @clients[id].home.pass_day() }
      }
    }
    :check(id) => @check(id)
    :eat_everything(id) => @find_bare(id)
    :fill_with_groceries(id) => @find_groceries(id)
    :no_answer(id) => {
      _ = @send("POST", "/households/{id}/door-reports", json.object().put("kind", "no_answer"))
      @clients[id].miss_knock()
    }
    :cancel_trips(id) => @cancel_trips(id)
    :discard(id, dish_id, most) => {
      if @clients[id].home.needs_check_to_discard(dish_id) { @check(id) }
      lines = @clients[id].home.discard(dish_id, most)
      if not lines.is_empty() { @report("/households/{id}/discards", lines) }
    }
    :exclude(id, ingredient) => @set_exclusions(id, @clients[id].excludes + [ingredient])
    :add_to_recipe(id, ingredient) => @set_recipe(id, @dishes[id].recipe + [ingredient])
    :replace_exclusions(id, none) => @set_exclusions(id, [])
    :replace_exclusions(id, some(ingredient)) => @set_exclusions(id, [ingredient])
    :replace_recipe(id, ingredient) => @set_recipe(id, [ingredient])
    :resize(id, capacity) => {
      @clients[id].capacity = capacity
      @amend(id, json.object().put("freezer_capacity", capacity))
    }
    :new_plan(id, meals_per_week) => {
      @clients[id].home.meals_per_week = meals_per_week
      @amend(id, json.object().put("meals_per_week", meals_per_week))
    }
    :trip(id, start_in, length) => {
      first = @clients[id].home.day + start_in - 1
      for day in first..first + length { @clients[id].home.away.push(day) }
      dates = json.object().put("first_day", date(first)).put("last_day", date(first + length - 1))
      _ = @send("POST", "/households/{id}/absences", dates)
    }
    :pause_or_resume(id) => {
      @clients[id].is_active = not @clients[id].is_active
      @amend(id, json.object().put("is_active", @clients[id].is_active))
    }
  }

  for id in 1..=3 {
    excludes = copy @clients[id].excludes
    excluded = @dishes.keys().filter(dish_id => {
      @dishes[dish_id].recipe.any(ingredient => excludes.has(ingredient))
    })

    @clients[id].avoid(excluded)
  }

  @compare()
  @compare_calls()
}

fn Client.avoid(edit self, take excluded: List<Int>) {
  for dish_id in excluded {
    if @may_have.has(dish_id) and not @home.excluded.has(dish_id) { @unsafe_dishes.add(dish_id) }
  }

  @home.excluded = excluded
}

fn Service.set_exclusions(edit self, id: Int, take excludes: List<Int>) {
  @amend(id, json.object().put("excludes", names(excludes)))
  @clients[id].excludes = excludes
}

fn Service.set_recipe(edit self, id: Int, take recipe: List<Int>) {
  _ = @send("PUT", "/dishes/{id}/ingredients", json.object().put("ingredients", names(recipe)))
  @dishes[id].recipe = recipe
}

fn Service.check(edit self, id: Int) {
  @report("/households/{id}/checks", @clients[id].home.count())
  @clients[id].home.tidy()
  @clients[id].may_have = Set.of(@clients[id].home.meals.map(meal => meal.dish_id))
  @clients[id].last_check = @clients[id].home.day
  @clients[id].check_life = 28
}

// The client eats all that they can, and a driver comes just afterward.
fn Service.find_bare(edit self, id: Int) {
  before = copy @clients[id].home
  @clients[id].home.meals.retain(meal => before.excluded.has(meal.dish_id))
  @check(id)
  if before.food(:daily) + before.food(:reserve) > 0 { @clients[id].note_bare() }
}

// A driver takes them for meals, and a check then corrects that.
fn Service.find_groceries(edit self, id: Int) {
  _ = @send("POST", "/households/{id}/door-reports", json.object().put("kind", "full"))
  (home, freezer) = (copy @clients[id].home, @admin.get("/households/{id}/freezer"))
  thought = home.meals_if_full(@clients[id].capacity)
  expect freezer.int_at("total") == thought.size and freezer.json_at("needs_check") == "true"

  // Only meals that come back can raise a call, which no client here needs.
  for call in @open_calls().filter(call => call.reason == "eating_less") {
    expect thought.size > home.meals.size
    @close(call)
  }

  @check(id)
  if home.food(:daily) + home.food(:reserve) == 0
      and thought.any(meal => not home.excluded.has(meal.dish_id)) {
    @clients[id].note_bare()
  }
}

fn Client.note_bare(edit self) {
  @found_bare.add(@home.day)
  @check_life = 7
}

fn Client.miss_knock(edit self) {
  @check_life = 0
  if @home.away.has(@home.day) {
    @unanswered_while_away.add(@home.day)
  } else {
    @unanswered.add(@home.day)
    @ever_called_for.add(@home.day)
  }
}

// The client is at home from today on.
fn Service.cancel_trips(edit self, id: Int) {
  today = @clients[id].home.day
  listed = @admin.get("/households/{id}/absences")
  for trip in json.decode<List<Trip>>(listed.json_at("items")) {
    if trip.first_day >= date(today) {
      expect @admin.delete("/absences/{trip.id}").status() == 204
    } else if trip.last_day >= date(today) {
      dates = json.object().put("first_day", trip.first_day).put("last_day", date(today - 1))
      _ = @send("PUT", "/absences/{trip.id}", dates)
    }
  }

  edit client = @clients[id]
  client.home.away.retain(day => day < today)
  if client.unanswered_while_away.has(today) and not client.ever_called_for.has(today) {
    client.unanswered.add(today)
    client.ever_called_for.add(today)
  }
}

fn Client.needs_check_on(self, day: Int) -> Bool { day - @last_check >= @check_life }

fn Service.try_to_drop(self, slip: Slip) -> Int {
  @admin.post("/boxes/{slip.id}/drop", json.object().put("meals", slip.meals).finish()).status()
}

fn Service.deliver(edit self, slip: Slip) {
  if slip.meals.is_empty() { return }
  status = @try_to_drop(slip)
  if status != 201 {
    // Only a reserve that can't be sealed is refused.
    expect status == 409 and not slip.reserve_dishes().is_empty()
    expect @admin.post("/boxes/{slip.id}/seal", "").status() == 409
    return
  }

  @hand_over(slip.household_id, slip.meals)
}

fn Service.leave(edit self, id: Int, line: Meals, is_in_stock: Bool) {
  @keys_used += 1
  reply = @admin.with_header("idempotency-key", "{@keys_used}")
    .post("/households/{id}/drops", json.object().put("meals", List.filled(1, line)).finish())
  expect reply.status() == if is_in_stock { 201 } else { 409 }
  if is_in_stock { @hand_over(id, [line]) }
}

fn Service.hand_over(edit self, id: Int, lines: [Meals]) {
  edit client = @clients[id]
  client.home.receive(lines)
  client.last_drop = client.home.day
  for line in lines {
    @dishes[line.dish_id].count -= line.count
    client.may_have.add(line.dish_id)
    if client.home.excluded.has(line.dish_id) { client.unsafe_dishes.add(line.dish_id) }
  }
}

// A box's meals, one by one.
fn contents(slip: Slip) -> List<Meals> {
  (slip.meals + slip.hold_back)
    .flat_map(line => List.filled(line.count, Meals { ..line, count: 1 }))
    .sorted_by(meal => (meal.dish_id, Int(meal.purpose)))
}

// Those that the client can eat, with the daily ones first.
fn Client.food_in(self, slip: Slip) -> List<Meals> {
  contents(slip)
    .filter(meal => not @home.excluded.has(meal.dish_id))
    .sorted_by(meal => meal.purpose is :reserve)
}

fn as_packed(slips: [Slip]) -> List<Slip> {
  slips.map(slip => Slip { ..slip, meals: contents(slip), hold_back: [] })
}

// Rules 13 and 14, and rules 1, 3 and 4 where they stop a swap.
fn Service.swap(self, slips: [Slip], slip: Slip, taken: Meals, dish_id: Int) {
  var meals = contents(slip), missing: Int = taken.count
  for edit meal in meals {
    if missing > 0 and meal.dish_id == taken.dish_id and meal.purpose == taken.purpose {
      meal.dish_id = dish_id
      missing -= 1
    }
  }

  after = slips.map(other => if other.id == slip.id {
    Slip { ..slip, meals, hold_back: [] }
  } else {
    other
  })

  // A useless box is as good as nobody's, though it keeps its meals.
  was_useless = @clients[slip.household_id].food_in(slip).is_empty()
  useless_as_before = after.map(other => {
    if was_useless and other.id == slip.id { Slip { ..other, household_id: 0 } } else { other }
  })

  is_reserve_needed = match taken.purpose {
    :reserve => [after, useless_as_before].any(boxes => {
      @count_needed([Meals { ..taken, dish_id }], boxes) > 0
    })
    :daily =>
      @count_needed(sealed_reserves(after), after) > @count_needed(sealed_reserves(slips), slips)
  }

  reasons: List<(Text, Bool)> = [
    ("not_sealed", not slip.is_sealed),
    ("not_in_box", missing > 0),
    ("not_in_stock", audit.packed_in(after, dish_id) > @dishes[dish_id].count),
    ("excluded", @clients[slip.household_id].home.excluded.has(dish_id)),
    ("reserve_needed", is_reserve_needed),
  ]

  body = json.object()
    .put("from_dish_id", taken.dish_id)
    .put("to_dish_id", dish_id)
    .put("count", taken.count)
    .put("purpose", taken.purpose)
  reply = @admin.post("/boxes/{slip.id}/swaps", body.finish())
  if dish_id == taken.dish_id {
    expect reply.status() == 400
  } else if reasons.first_where(reason => reason.1) is some(reason) {
    expect reply.status() == 409 and reply.text_at("code") == reason.0
  } else {
    expect reply.status() == 200
  }

  expect as_packed(audit.look_at(@admin).slips)
    == if reply.status() == 200 { as_packed(after) } else { as_packed(slips) }
}

fn sealed_reserves(slips: [Slip]) -> List<Meals> {
  slips.filter(slip => slip.is_sealed).flat_map(contents).filter(meal => meal.purpose is :reserve)
}

// How many of these sealed meals could have been somebody's daily meals.
fn Service.count_needed(self, lines: [Meals], slips: [Slip]) -> Int {
  sealed = slips.filter(slip => slip.is_sealed)
  @most_daily_meals(sealed, lines) - @most_daily_meals(sealed, [])
}

// For any set of dishes, no more can go out than their stock, plus the needs of those who can eat
// another. The tightest of those limits can be reached.
fn Service.most_daily_meals(self, sealed: [Slip], extra: [Meals]) -> Int {
  sets: List<List<Int>> = [[], [1], [2], [3], [1, 2], [1, 3], [2, 3], [1, 2, 3]]
  limits = sets.map(set => {
    stock = set.sum(id => @dishes[id].count - audit.packed_in(sealed, id))
      + extra.filter(line => set.has(line.dish_id)).sum(line => line.count)
    others = @clients.values().filter(client => {
      @dishes.keys().any(id => not set.has(id) and not client.home.excluded.has(id))
    })

    stock + others.sum(client => client.daily_need(sealed))
  })

  limits.sorted()[0]
}

fn Client.daily_need(self, sealed: [Slip]) -> Int {
  own = sealed.filter(slip => slip.household_id == @id)
  due_on = @next_box(own) else return 0
  var home = @home_on(due_on)
  home.receive(own.flat_map(slip => @food_in(slip)))
  needed = (@days_to_cover(due_on) * home.meals_per_week).ceil_div(7)
  max(min(needed - home.food(:daily), @capacity - home.meals.size), 0)
}

fn Service.open_calls(self) -> List<Call> {
  json.decode<List<Call>>(@admin.get("/calls").json_at("items"))
}

// Only the revision that was just read will do.
fn Service.close(self, call: Call) {
  for (revision, status) in [(call.revision - 1, 409), (call.revision, 204)] {
    body = json.object().put("outcome", "Called.").put("revision", revision).finish()
    expect @admin.post("/calls/{call.id}/close", body).status() == status
  }
}

// Rules 7 to 9, 11, 12, 15 and 17.
fn Service.compare_calls(edit self) {
  listed = @open_calls()
  for call in listed {
    earlier = @calls_read.get(call.id) else Call { ..call, revision: 0 }
    has_news =
      earlier.revision == 0 or call.days != earlier.days or call.dish_ids != earlier.dish_ids
    expect call.revision == earlier.revision + if has_news { 1 } else { 0 }
    @calls_read[call.id] = call
  }

  calls = listed.map(call => Call { ..call, id: 0, revision: 0 })
  expect calls.sorted_by(call => (call.household_id, call.reason[..]))
    == @clients.values().flat_map(client => client.calls_due())
}

fn Client.calls_due(self) -> List<Call> {
  call = Call { id: 0, household_id: @id, reason: "" }
  calls: List<Call> = [
    Call { ..call, reason: "excluded_meal", dish_ids: @unsafe_dishes.keys().sorted() },
    Call { ..call, reason: "no_answer", days: @unanswered.keys().sorted().map(date) },
    Call { ..call, reason: "ran_out", days: @found_bare.keys().sorted().map(date) },
  ]

  calls.filter(due => not due.dish_ids.is_empty() or not due.days.is_empty())
}

// Rules 1, 2, 4 and 6.
fn Service.compare(self) {
  seen = audit.look_at(@admin)
  seen.expect_safe()
  for id, dish in @dishes { expect seen.count_of(id) == dish.count }
  for id, client in @clients {
    freezer = @admin.get("/households/{id}/freezer")
    expect freezer.int_at("total") == client.home.meals.size
    expect freezer.json_at("needs_check") == "{client.needs_check_on(client.home.day)}"
    piles = @dishes.keys().map(dish_id => Meals { dish_id, count: client.home.pile_of(dish_id) })
    expect json.decode<List<Meals>>(freezer.json_at("piling_up"))
      == piles.filter(pile => pile.count > 0)

    var ahead = 0
    for slip in seen.slips.filter(slip => slip.household_id == id) {
      safe = client.food_in(slip).size
      expect slip.meals.sum(line => line.count)
        == min(safe, max(client.room_on(client.arrival(slip)) - ahead, 0))
      ahead += safe
    }
  }
}

// Rules 3 and 5. Returns the dishes that would feed someone who's left short.
fn Service.run(edit self) -> List<Int> {
  audit.run_packing(@admin)
  @is_freshly_packed = true
  all_slips = audit.look_at(@admin).slips
  var wanted = List<Int>()
  for id, client in @clients {
    slips = all_slips.filter(slip => slip.household_id == id)
    due_on = client.next_box(slips) else {
      expect slips.all(slip => slip.is_sealed)
      continue
    }

    var home = client.home_on(due_on)

    // A driver with a job to do there has a slip, and an empty box is only ever for that.
    has_job =
      client.needs_check_on(due_on) or home.meals.any(meal => home.excluded.has(meal.dish_id))
    needs_empty_box = has_job and slips.all(slip => client.food_in(slip).is_empty())
    expect slips.count(slip => slip.is_empty()) == if needs_empty_box { 1 } else { 0 }

    for slip in slips {
      // A sealed box keeps its date while it's all held back, or waits for its client to come home.
      arrival = client.arrival(slip)
      is_waiting = slip.is_sealed
        and arrival < due_on
        and (slip.meals.is_empty() or client.days_at_home(arrival, due_on) == 0)
      expect arrival == due_on or is_waiting
      home.receive(client.food_in(slip).first_items(max(client.capacity - home.meals.size, 0)))
    }

    needed = (client.days_to_cover(due_on) * home.meals_per_week).ceil_div(7)
    if home.food(:daily) < needed and home.meals.size < client.capacity {
      edible = @dishes.keys().filter(dish_id => not home.excluded.has(dish_id))
      wanted.extend(edible)

      // Nothing that would feed them before the restock is kept for a box that's due after it.
      if due_on < @restock_day {
        later = all_slips.filter(slip => not slip.is_sealed and slip.due_on >= date(@restock_day))
        expect edible.all(dish_id => audit.packed_in(later, dish_id) == 0)
      }
    }
  }

  for dish_id in wanted {
    expect audit.packed_in(all_slips, dish_id) == @dishes[dish_id].count
  }

  for slip in all_slips.filter(slip => not slip.is_sealed) {
    expect not slip.reserve_dishes().any(dish_id => wanted.has(dish_id))
  }

  wanted
}

fn Client.home_on(self, day: Int) -> PlainHome {
  var home = copy @home
  while home.day < day { home.pass_day() }
  home
}

fn Client.room_on(self, day: Int) -> Int { max(@capacity - @home_on(day).meals.size, 0) }

fn Client.arrival(self, slip: Slip) -> Int {
  var day = @home.day
  while date(day) < slip.due_on { day += 1 }
  day
}

fn Client.week_start(self, day: Int) -> Int { day - (day - @delivery_day).floor_mod(7) }

fn Client.days_at_home(self, first: Int, end: Int) -> Int {
  List.filled_by(end - first, at => first + at).count(day => not @home.away.has(day))
}

fn Client.days_to_cover(self, day: Int) -> Int { @days_at_home(day, @week_start(day) + 7) }

fn Client.next_box(self, slips: [Slip]) -> Int? {
  if not @is_active { return none }
  usual = @usual_day()
  sealed = slips.first_where(slip => {
    slip.is_sealed and not @food_in(slip).is_empty() and @room_on(@arrival(slip)) > 0
  }) else return usual

  for day in @arrival(sealed)..=(usual else (@home.day + 7)) {
    if not @home.away.has(day) { return day }
  }

  usual
}

fn Client.usual_day(self) -> Int? {
  (today, left) = (@home.day, @home.food(:daily))
  has_begun = @week_start(today) >= 0 or @last_drop >= 0
  can_come_today = has_begun and @last_drop < today and not @home.away.has(today)
  wont_last = @home_on(@week_start(today) + 7).missed > @home.missed
  is_bare = left == 0 or @home_on(today + 1).missed > @home.missed
  if can_come_today and wont_last and (is_bare or @last_drop < @week_start(today)) { return today }

  first = max(today, @last_drop + 1)
  for day in first..first + 7 {
    if not @home.away.has(day) and @days_at_home(@week_start(day), day) == 0 { return day }
  }

  none
}
