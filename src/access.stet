// Who is calling, and which tables they may reach. A statement takes each table from one of these
// functions, so a handler can only write what its caller may.

import error
import json { Json }
import keys
import sql { Row }
import server/auth
import server/http { SignedIn, Staff }
import server/row_ids { Id }
import server/tables
import server/verbs

// ## Callers

// The library knows a role by its position, and lets the last one do everything.
pub type Role = driver | kitchen | coordinator
pub Role is Json
pub Role is Row

// Anyone who works for the service, in any role.
pub type Worker = SignedIn<Text>
pub type Coordinator = Staff<Text>

// Someone from the kitchen, or a coordinator.
pub check Kitchen {}

pub Kitchen is verbs.Caller<Text> {
  checks = ["not a driver"]
  fn admit(take by: Worker, _given: (), edit _tx: verbs.NoDatabase) -> Kitchen {
    require_role(by, :kitchen)
    Kitchen {}
  }
}

// A driver, or a coordinator.
pub check Driver { pub readonly worker: Worker }

pub Driver is verbs.Caller<Text> {
  checks = ["not from the kitchen"]
  fn admit(take by: Worker, _given: (), edit _tx: verbs.NoDatabase) -> Driver {
    require_role(by, :driver)
    Driver { worker: by }
  }
}

pub fn account_id(worker: Worker) -> Int {
  worker.id.to_int() else panic("sign_in names each caller by their account's id")
}

fn require_role(worker: Worker, role: Role) {
  if worker.role != Int(role) and worker.role != Int(Role.coordinator) { fail error.forbidden() }
}

// The first migration adds this account, which is a coordinator's.
pub const admin_id = 1

data TokenOwner is Row { id: Int, role: Role }

// The admin's only token is a setting. Every other is stored, as its hash.
pub fn sign_in(request: http.SignInRequest, admin_token: keys.Key) -> auth.SignIn<Text> {
  proof = auth.verify_key("ADMIN_TOKEN", request.bearer(), admin_token) catch e {
    return auth.key_unavailable(e)
  }

  if proof is not none {
    return auth.by_proof_lookup(proof, _ => :found("{admin_id}", Int(Role.coordinator)))
  }

  auth.by_hash(request.bearer(), hash => {
    owner = Accounts.whole().find_by_token<TokenOwner>("token_hash", hash) else return :unknown
    :found("{owner.id}", Int(owner.role))
  })
}

// ## Tables
// There's one meal service, so no row has an owner, and access goes by role alone.

pub type Editable<T> = sql.Writable<T, sql.Everyone>

pub type Accounts {}
Accounts is tables.Shared { name = "account" }

pub Accounts is row_ids.Table {
  Key = Int
  fn column() -> row_ids.Column { Accounts.whole().ids_in("id") }
}

pub fn accounts(_: Coordinator) -> Editable<Accounts> { Accounts.rows() }

// ### The menu

pub type Ingredients {}
Ingredients is tables.Shared { name = "ingredient" }

pub fn ingredients() -> sql.Rows<Ingredients> { Ingredients.rows().read_only() }
pub fn editable_ingredients(_: Kitchen) -> Editable<Ingredients> { Ingredients.rows() }

pub type Dishes {}
Dishes is tables.Shared { name = "dish" }

pub Dishes is row_ids.Table {
  Key = Int
  fn column() -> row_ids.Column { Dishes.whole().ids_in("id") }
}

pub fn dishes() -> sql.Rows<Dishes> { Dishes.rows().read_only() }
pub fn dishes_to_withdraw(_: Driver) -> Editable<Dishes> { Dishes.rows() }
pub fn editable_dishes(_: Kitchen) -> Editable<Dishes> { Dishes.rows() }

pub type Recipes {}
Recipes is tables.Shared { name = "recipe" }

pub fn recipes() -> sql.Rows<Recipes> { Recipes.rows().read_only() }
pub fn editable_recipes(_: Kitchen) -> Editable<Recipes> { Recipes.rows() }

pub type Restock {}
Restock is tables.Shared { name = "restock" }

pub fn restock() -> sql.Rows<Restock> { Restock.rows().read_only() }
pub fn editable_restock(_: Kitchen) -> Editable<Restock> { Restock.rows() }

// ### Households

pub type Households {}
Households is tables.Shared { name = "household" }

pub Households is row_ids.Table {
  Key = Int
  fn column() -> row_ids.Column { Households.whole().ids_in("id") }
}

pub fn households() -> sql.Rows<Households> { Households.rows().read_only() }
pub fn editable_households(_: Coordinator) -> Editable<Households> { Households.rows() }

pub type Exclusions {}
Exclusions is tables.Shared { name = "exclusion" }

pub fn exclusions() -> sql.Rows<Exclusions> { Exclusions.rows().read_only() }
pub fn editable_exclusions(_: Coordinator) -> Editable<Exclusions> { Exclusions.rows() }

pub type EndedClashes {}
EndedClashes is tables.Shared { name = "ended_clash" }

pub fn ended_clashes() -> sql.Rows<EndedClashes> { EndedClashes.rows().read_only() }

// A coordinator or the kitchen can end one. package.stet lets only excluded_dishes.stet use this.
pub fn clashes_to_end() -> Editable<EndedClashes> { EndedClashes.rows() }

pub type EarlierPlans {}
EarlierPlans is tables.Shared { name = "earlier_plan" }

pub fn earlier_plans() -> sql.Rows<EarlierPlans> { EarlierPlans.rows().read_only() }
pub fn editable_earlier_plans(_: Coordinator) -> Editable<EarlierPlans> { EarlierPlans.rows() }

pub type Absences {}
Absences is tables.Shared { name = "absence" }

pub fn absences() -> sql.Rows<Absences> { Absences.rows().read_only() }
pub fn editable_absences(_: Coordinator) -> Editable<Absences> { Absences.rows() }

// ### Visits

pub type Visits {}
Visits is tables.Shared { name = "visit" }

pub fn visits() -> sql.Rows<Visits> { Visits.rows().read_only() }
pub fn visits_to_record(_: Driver) -> Editable<Visits> { Visits.rows() }
pub fn visits_to_correct(_: Coordinator) -> Editable<Visits> { Visits.rows() }

pub type DropKeys {}
DropKeys is tables.Shared { name = "drop_key" }

pub fn drop_keys(_: Driver) -> Editable<DropKeys> { DropKeys.rows() }

// ### Calls

pub type Calls {}
Calls is tables.Shared { name = "call" }

pub fn calls(_: Coordinator) -> Editable<Calls> { Calls.rows() }

// A driver's report can raise a call, though drivers can't see them. package.stet lets only
// calls.stet use this.
pub fn calls_to_raise() -> Editable<Calls> { Calls.rows() }

// ### Boxes

pub type Boxes {}
Boxes is tables.Shared { name = "box" }

pub type BoxLines {}
BoxLines is tables.Shared { name = "box_line" }

pub fn boxes() -> sql.Rows<Boxes> { Boxes.rows().read_only() }
pub fn box_lines() -> sql.Rows<BoxLines> { BoxLines.rows().read_only() }
pub fn boxes_to_drop(_: Driver) -> Editable<Boxes> { Boxes.rows() }
pub fn editable_boxes(_: Kitchen) -> Editable<Boxes> { Boxes.rows() }

// Only a packing run fills boxes and dates them. package.stet lets no other module use these three.
pub fn sealed_boxes() -> Editable<Boxes> { Boxes.rows().where("is_sealed") }
pub fn unsealed_boxes() -> Editable<Boxes> { Boxes.rows().where("not is_sealed") }
pub fn lines_to_pack() -> Editable<BoxLines> { BoxLines.rows() }

// Only a swap changes a sealed box's meals. package.stet lets only swaps.stet use this.
pub fn lines_to_swap(_: Kitchen) -> Editable<BoxLines> { BoxLines.rows() }
