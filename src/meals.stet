// Some meals of one dish, as a box holds them or a driver counts them.
import json { Json }
import sql { Row }

// A reserve meal is kept for a storm, or any other day when the daily meals have run out.
pub type Purpose = daily | reserve
pub Purpose is Json
pub Purpose is Row

pub type Count = Int where 0 <= it <= 500

pub data Meals is Json, Row { dish_id: Int, purpose: Purpose = :daily, count: Count }

pub fn total(lines: [Meals]) -> Int { lines.sum(line => line.count) }

pub fn total_of(lines: [Meals], dish_id: Int) -> Int {
  lines.sum(line => if line.dish_id == dish_id { line.count } else { 0 })
}

pub spec fn count_for(lines: [Meals], purpose: Purpose) -> Int {
  lines.sum(line => if line.purpose == purpose { line.count } else { 0 })
}

pub spec fn count_of(lines: [Meals], dish_id: Int, purpose: Purpose) -> Int {
  lines.sum(line => if line.dish_id == dish_id and line.purpose == purpose {
    line.count
  } else {
    0
  })
}
