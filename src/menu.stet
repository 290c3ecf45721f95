// The kitchen's dishes, as the rules and the replies see them.
import json { Json }
import sql { Row }
import server/row_ids { Id }
import ./access { Dishes }
import ./meals { Meals, Purpose }

// `available` is how many may go in new boxes.
pub data MenuDish is Row { id: Int, name: Text, ingredients: List<Text>, available: Size }

pub spec fn is_safe(dish: MenuDish, excludes: [Text]) -> Bool {
  every ingredient in dish.ingredients {
    every excluded in excludes { ingredient != excluded }
  }
}

pub fn MenuDish.is_free_of(self, excludes: [Text]) -> Bool {
  claim result == is_safe(self, excludes)

  not @ingredients.any(ingredient => excludes.has(ingredient))
}

// Every dish that there has ever been.
pub data Menu { dishes: List<MenuDish> }

pub fn Menu.dish(self, id: Int) -> read MenuDish {
  @dishes.first_where(dish => dish.id == id) else panic("a stored dish id is always on the menu")
}

pub data DishCount is Json { dish_id: Id<Dishes>, dish: Text, count: Int }

// Turns counts by dish id into a list for a reply.
pub fn Menu.named(self, counts: Map<Int, Size>) -> List<DishCount> {
  counts.keys()
    .sorted()
    .map(id => DishCount { dish_id: Id<Dishes>(id), dish: @dish(id).name, count: counts[id] })
}

pub data NamedMeals is Json { dish_id: Id<Dishes>, dish: Text, purpose: Purpose, count: Int }

pub fn Menu.named_meals(self, lines: [Meals]) -> List<NamedMeals> {
  lines.map(line => NamedMeals {
    dish_id: Id<Dishes>(line.dish_id),
    dish: @dish(line.dish_id).name,
    purpose: line.purpose,
    count: line.count,
  })
}
