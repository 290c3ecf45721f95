// The one list of ingredients that dishes and exclusions both draw on. A name that isn't on it is
// refused, since a misspelled exclusion would otherwise match nothing and protect nobody.
import error
import json { Json }
import sql { Row }
import unicode
import server/db { Page, Tx }
import server/http
import server/verbs { Verbs }
import ./access { Kitchen, Worker }
import ./inputs { Name, Paging }

pub fn add_routes(edit router: http.Router<Text>) {
  router.read("GET /ingredients", list_ingredients)
  router.change("POST /ingredients", add_ingredients)
}

// Folding its case can make a name longer, and the folded one has to be a Name too.
pub type Spelling = Name where Name.of(unicode.name_key(it)) is not none
pub type Names = List<Spelling> where it.size <= 200

data Ingredient is Json, Row { name: Text }
data NewIngredients is Json { names: Names }

fn list_ingredients(_: Worker, paging: Paging) -> Page<Ingredient> {
  db.page<Ingredient>(access.ingredients(), "name", paging.page())
}

fn add_ingredients(kitchen: Kitchen, edit tx: Tx, new: NewIngredients) {
  rows = normalized(new.names).map(name => Ingredient { name })
  _ = tx.insert_all(access.editable_ingredients(kitchen), rows, on_conflict: "do nothing")
}

fn normalized(names: [Spelling]) -> List<Text> {
  Set.of(names.map(name => unicode.name_key(name))).keys().sorted()
}

// Returns the names as the list spells them, and fails with 400 if one isn't on it.
pub fn look_up(edit tx: Tx, names: [Spelling]) -> List<Text> {
  known =
    tx.all<Text>("select name from {access.ingredients()} where name = any({normalized(names)})")
  if names.find_where(name => not known.has(unicode.name_key(name))) is some(at) {
    fail error.bad_request(
      "ingredient number {at + 1} isn't listed in /ingredients",
      code: "unknown_ingredient",
    )
  }

  known
}
