// Dishes and meals for the tests of several modules.
import ./meals { Count, Meals }
import ./menu { Menu, MenuDish }

pub const stew = 1
pub const fish = 2
pub const satay = 3

pub fn daily(dish_id: Int, count: Count) -> Meals { Meals { dish_id, count } }
pub fn reserve(dish_id: Int, count: Count) -> Meals { Meals { dish_id, purpose: :reserve, count } }

pub fn menu_with(stews: Size, fishes: Size, satays: Size) -> Menu {
  Menu {
    dishes: [
      MenuDish { id: stew, name: "Stew", ingredients: ["beef"], available: stews },
      MenuDish { id: fish, name: "Fish", ingredients: ["cod", "rice"], available: fishes },
      MenuDish { id: satay, name: "Satay", ingredients: ["peanut", "rice"], available: satays },
    ],
  }
}
