// Makes up a restaurant's menu, and plays the app that edits its view.

import random

const section_size = 50

const words: List<Text> = [
  "ผัดกะเพรา", "หมูสับ", "ไข่ดาว", "ต้มยำ", "กุ้ง", "ข้าวผัด", "ปู", "แกงเขียวหวาน", "ไก่", "ส้มตำ", "ทะเล",
  "เส้นใหญ่", "น้ำข้น", "พิเศษ", "เผ็ดน้อย", "ราดข้าว",
]

const escaped_words: List<Text> = words.map(word => escaped(word))

fn escaped(word: Str) -> Text {
  word.char_list().map(character => "\\u{Int(character).hex(4)}").join("")
}

// Each four bits of `picks` choose a word. A name that came from a respelled view stays escaped.
data Phrase { picks: u16, count: u8, is_escaped: Bool = false }

data Option { name: Phrase, baht: u8 }

data Dish { id: u32, name: Phrase, baht: u16, option_count: u8, options: [Option; 4] }

data Section { id: Int, name: Phrase, dishes: List<Dish> = [] }

// What the app knows, which is just the dishes that are in stock.
pub type Restaurant { rng: random.Rng, sections: List<Section> = [], next_id: u32 = 1 }

pub type Edit = values | arrangement | every_price

// How the app writes a view: as the lens did, or indented, with sorted members and escaped Thai.
pub type Spelling = own | anew

pub fn Restaurant.new(seed: Int) -> Restaurant { Restaurant { rng: random.new(seed) } }

fn Restaurant.phrase(edit self, fewest: Int, most: Int) -> Phrase {
  Phrase { picks: u16.wrap(@rng.next()), count: u8(@rng.between(fewest, most)) }
}

fn Restaurant.new_dish(edit self) -> Dish {
  @next_id += 1
  Dish {
    id: @next_id,
    name: @phrase(2, 4),
    baht: u16(@rng.between(8, 60) * 5),
    option_count: u8(@rng.below(5)),
    options: [@new_option(), @new_option(), @new_option(), @new_option()],
  }
}

fn Restaurant.new_option(edit self) -> Option {
  Option { name: @phrase(1, 1), baht: u8(@rng.below(7) * 5) }
}

fn Phrase.write(self, edit out: Text, spelling: Spelling) {
  out.push('"')
  for place in 0..Int(@count) {
    word = (Int(@picks) >> (4 * place)) & 15
    out.add(if @is_escaped or spelling == :anew { escaped_words[word] } else { words[word] })
  }

  out.push('"')
}

fn separator(position: Int) -> Str {
  if position == 0 { "" } else { "," }
}

// Fills the restaurant with dishes, one in ten of them out of stock, and returns its menu.
pub fn Restaurant.open(edit self, dish_count: Int) -> Text {
  var menu = "\{\n \"name\": \"ครัวป้าแดง\",\n \"phone\": \"081-000-0000\",\n \"sections\": ["
  var left = dish_count
  while left > 0 {
    var section = Section { id: @sections.size, name: @phrase(1, 2) }
    menu.add("{separator(section.id)}\n  \{\n   \"id\": {section.id},\n   \"title_th\": ")
    section.name.write(edit menu, :own)
    menu.add(",\n   \"station\": {@rng.below(6)},\n   \"dishes\": [")
    count = min(left, @rng.between(section_size - 10, section_size + 10))
    for position in 0..count {
      dish = @new_dish()
      is_in_stock = not @rng.chance(0.1)
      menu.add(separator(position))
      @write_menu_dish(edit menu, dish, is_in_stock)
      if is_in_stock { section.dishes.push(dish) }
    }

    menu.add("\n   ]\n  }")
    @sections.push(section)
    left -= count
  }

  menu.add("\n ]\n}\n")
  menu
}

fn Restaurant.write_menu_dish(edit self, edit menu: Text, dish: Dish, is_in_stock: Bool) {
  menu.add("\n    \{\n     \"sku\": \"D{dish.id}\",\n     \"name_th\": ")
  dish.name.write(edit menu, :own)
  menu.add(",\n     \"baht\": {dish.baht},\n     \"cost\": {dish.baht / 3}.{@rng.below(4) * 25}")
  menu.add(",\n     \"in_stock\": {is_in_stock},\n     \"kitchen_note\": ")
  @phrase(2, 4).write(edit menu, :own)
  menu.add(",\n     \"options\": [")
  for id, option in dish.options[..dish.option_count] {
    menu.add("{separator(id)}\n      \{\n       \"id\": {id},\n       \"name_th\": ")
    option.name.write(edit menu, :own)
    menu.add(",\n       \"extra\": {option.baht},\n       \"cost\": {option.baht / 2}\n      }")
  }

  menu.add(if dish.option_count == 0 { "]\n    }" } else { "\n     ]\n    }" })
}

pub fn Restaurant.change(edit self, kind: Edit, spelling: Spelling) {
  match kind {
    :values => for _ in 0..@rng.between(1, 5) { @change_value(spelling) }
    :arrangement => @rearrange(spelling)
    :every_price => for edit section in @sections {
      for edit dish in section.dishes { dish.baht += 5 }
    }
  }
}

fn Restaurant.change_value(edit self, spelling: Spelling) {
  name = Phrase { ..@phrase(2, 4), is_escaped: spelling == :anew }
  edit dishes = @sections[@rng.below(@sections.size)].dishes
  if dishes.is_empty() { return }

  edit dish = dishes[@rng.below(dishes.size)]
  if @rng.chance(0.6) { dish.baht += 5 } else if name.count != dish.name.count { dish.name = name }
}

// Shuffles a section, or moves, adds or deletes a dish.
fn Restaurant.rearrange(edit self, spelling: Spelling) {
  from = @rng.below(@sections.size)
  to = @rng.below(@sections.size)
  size = @sections[from].dishes.size
  match @rng.below(4) {
    0 => @rng.shuffle(edit @sections[from].dishes)
    1 if size > 0 => _ = @sections[from].dishes.remove(@rng.below(size))
    2 if size > 0 => @insert(to, @sections[from].dishes.remove(@rng.below(size)))
    else => {
      var dish = @new_dish()
      dish.name.is_escaped = spelling == :anew
      for edit option in dish.options { option.name.is_escaped = spelling == :anew }
      @insert(to, dish)
    }
  }
}

fn Restaurant.insert(edit self, section: Int, dish: Dish) {
  edit dishes = @sections[section].dishes
  dishes.insert(@rng.below(dishes.size + 1), dish)
}

pub fn Restaurant.view(self, spelling: Spelling) -> Text {
  match spelling {
    :own => @own_view()
    :anew => @respelled_view()
  }
}

fn Restaurant.own_view(self) -> Text {
  var out = "\{\"restaurant\":\"ครัวป้าแดง\",\"sections\":["
  for section in @sections {
    out.add("{separator(section.id)}\{\"id\":{section.id},\"title\":")
    section.name.write(edit out, :own)
    out.add(",\"dishes\":[")
    for position, dish in section.dishes {
      out.add("{separator(position)}\{\"id\":\"D{dish.id}\",\"name\":")
      dish.name.write(edit out, :own)
      out.add(",\"price\":\{\"baht\":{dish.baht}},\"options\":[")
      for id, option in dish.options[..dish.option_count] {
        out.add("{separator(id)}\{\"id\":{id},\"name\":")
        option.name.write(edit out, :own)
        out.add(",\"extra\":{option.baht}}")
      }

      out.add("]}")
    }

    out.add("]}")
  }

  out.add("]}")
  out
}

fn Restaurant.respelled_view(self) -> Text {
  var out = "\{\n \"restaurant\": \"{escaped("ครัวป้าแดง")}\",\n \"sections\": ["
  for section in @sections {
    out.add("{separator(section.id)}\n  \{\n   \"dishes\": [")
    for position, dish in section.dishes {
      out.add("{separator(position)}\n    \{\n     \"id\": \"D{dish.id}\",\n     \"name\": ")
      dish.name.write(edit out, :anew)
      out.add(",\n     \"options\": [")
      for id, option in dish.options[..dish.option_count] {
        out.add("{separator(id)}\n      \{\n       \"extra\": {option.baht},")
        out.add("\n       \"id\": {id},\n       \"name\": ")
        option.name.write(edit out, :anew)
        out.add("\n      }")
      }

      out.add(if dish.option_count == 0 { "]" } else { "\n     ]" })
      out.add(",\n     \"price\": \{\n      \"baht\": {dish.baht}\n     }\n    }")
    }

    out.add("\n   ],\n   \"id\": {section.id},\n   \"title\": ")
    section.name.write(edit out, :anew)
    out.add("\n  }")
  }

  out.add("\n ]\n}")
  out
}
