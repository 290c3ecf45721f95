// Which dishes each household has had to avoid, and when. That's remembered after an exclusion or a
// recipe changes, since the days before the change are still estimated by it.
import sql { Row }
import server/db { Tx }
import ./access

// A dish has an ingredient that a household excludes.
data Clash is Row { household_id: Int, dish_id: Int, ingredient: Text, since: Moment }

fn clashes() -> sql.Rows<Clash> {
  """
    select household_id, dish_id, ingredient, greatest(exclusion.noted_at, recipe.noted_at) as since
    from {access.exclusions()} exclusion join {access.recipes()} recipe using (ingredient)
    """
}

// Returns those of the dishes that the household excludes now, in order.
pub fn among(edit tx: Tx, household_id: Int, dish_ids: [Int]) -> List<Int> {
  tx.all<Int>("""
    select distinct dish_id from {clashes()} clash
    where household_id = {household_id} and dish_id = any({dish_ids}) order by dish_id
    """)
}

// The ids of the dishes that the household excludes now.
pub fn of_household(edit tx: Tx, id: Int) -> Set<Int> {
  Set.of(tx.all<Int>("select distinct dish_id from {clashes()} clash where household_id = {id}"))
}

// The ids of the households that exclude the dish now.
pub fn households_excluding(edit tx: Tx, id: Int) -> Set<Int> {
  Set.of(tx.all<Int>("select distinct household_id from {clashes()} clash where dish_id = {id}"))
}

// Call this before removing the household's other exclusions.
pub fn end_for_household(edit tx: Tx, id: Int, kept: [Text]) {
  end(edit tx, clashes().where("household_id = {id} and ingredient <> all({kept})"))
}

// Call this before removing the dish's other ingredients.
pub fn end_for_dish(edit tx: Tx, id: Int, kept: [Text]) {
  end(edit tx, clashes().where("dish_id = {id} and ingredient <> all({kept})"))
}

fn end(edit tx: Tx, ending: sql.Rows<Clash>) {
  rows = tx.all<Clash>("select * from {ending} clash")
  _ = tx.insert_all(access.clashes_to_end(), rows)
}

pub data Period is Row { household_id: Int, dish_id: Int, since: Moment, until: Moment? }

pub fn periods(edit tx: Tx, household_ids: [Int]) -> List<Period> {
  tx.all<Period>("""
    select household_id, dish_id, min(since) as since, until
    from (
      select household_id, dish_id, since, until from {access.ended_clashes()} ended
      union all select household_id, dish_id, since, null from {clashes()} clash
    ) period
    where household_id = any({household_ids})
    group by household_id, dish_id, until
    """)
}
