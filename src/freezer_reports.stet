// Shows what each household is estimated to have left.
import json { Json }
import time { Date }
import server/db { Page, Tx }
import server/http
import server/verbs { Verbs }
import ./access { Worker }
import ./calendar { Day }
import ./dishes
import ./homes { Home }
import ./households { Household }
import ./inputs { Paging }
import ./menu { DishCount, Menu }

pub fn add_routes(edit router: http.Router<Text>) {
  router.with(homes.long_request, group => group.query("GET /freezers", list_freezers))
  router.query("GET /households/:id/freezer", show_freezer)
}

data FreezerReport is Json {
  household_id: Int,
  name: Text,
  total: Int,
  room: Int,
  daily: List<DishCount>,
  reserve: List<DishCount>,
  aging_reserve: List<DishCount>,
  excluded: List<DishCount>,  // These are in the total, but not in the three lists above.
  piling_up: List<DishCount>,
  checked_on: Date?,
  needs_check: Bool,
}

fn report_on(home: Home, menu: Menu, day: Day) -> FreezerReport {
  estimate = home.history.estimate(day)
  freezer = estimate.freezer
  excluded = home.history.excluded_on(day)
  FreezerReport {
    household_id: home.id,
    name: home.profile.name,
    total: freezer.total(),
    room: freezer.room(home.profile.freezer_capacity),
    daily: menu.named(freezer.daily.by_dish(lot => not excluded.has(lot.dish_id))),
    reserve: menu.named(freezer.reserve.by_dish(lot => not excluded.has(lot.dish_id))),
    aging_reserve: menu.named(freezer.aging_reserve(day, excluded)),
    excluded: menu.named(estimate.excluded_meals(home.history)),
    piling_up: menu.named(estimate.piling_up(home.history, day)),
    checked_on: estimate.checked_on.map(calendar.date_of),
    needs_check: estimate.needs_check(home.history),
  }
}

fn list_freezers(_: Worker, edit tx: Tx, paging: Paging) -> Page<FreezerReport> {
  page = tx.page<Household>(households.rows().where("is_active"), "id", paging.page())
  (menu, today) = (dishes.load_menu(edit tx), calendar.today())
  Page {
    items: homes.load(edit tx, page.items).map(home => report_on(home, menu, today)),
    next: page.next,
  }
}

fn show_freezer(_: Worker, edit tx: Tx, id: Int) -> FreezerReport {
  home = homes.find(edit tx, id)
  report_on(home, dishes.load_menu(edit tx), calendar.today())
}
