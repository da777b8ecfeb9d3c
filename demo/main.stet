// Shows a menu to an app, takes back an edit, and refuses another.

import lenses { Lens, Plan }

const menu: Str = embed "menu.json"

fn menu_lens() -> Lens {
  dish = Plan()
    .show(["sku", "name_th", "baht"])
    .rename("sku", "id")
    .rename("name_th", "name")
    .group("price", ["baht"])
    .filter("baht", :at_least(1))
    .filter("in_stock", :equals("true"))
    .preset("in_stock", "true")

  Plan().show(["name_th"]).rename("name_th", "restaurant").map("dishes", "id", dish).compile()
}

// The app puts the soup first, raises a price and adds a dessert.
const edited = `
  {"restaurant": "ครัวป้าแดง", "dishes": [
    {"id": 3, "name": "ต้มยำกุ้ง", "price": {"baht": 120}},
    {"id": 1, "name": "ผัดไทย", "price": {"baht": 65}},
    {"id": 4, "name": "ข้าวเหนียวมะม่วง", "price": {"baht": 90}}
  ]}
  `

fn main() {
  lens = menu_lens()
  Console.print("The bytecode:\n{lens.listing()}")

  split = lens.forward(menu)
  Console.print("The app's view:\n{split.view}\n")

  patch = lens.backward(split, edited)
  Console.print("The menu after the app's edit:\n{patch.apply(menu)}")

  _ = lens.backward(split, edited.replace("65", "0")) catch refusal {
    Console.print("An edit that makes a dish free is refused:\n{refusal}")
  }
}
