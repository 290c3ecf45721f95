// Dishes and meals for the tests of several modules.
import ./meals { Count, Meals }

pub const stew = 1
pub const fish = 2
pub const satay = 3

pub fn daily(dish_id: Int, count: Count) -> Meals { Meals { dish_id, count } }
pub fn reserve(dish_id: Int, count: Count) -> Meals { Meals { dish_id, purpose: :reserve, count } }
