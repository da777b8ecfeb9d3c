import codec
import lenses { BadSideRecord, Lens, Plan }
import random
import xxh

fn menu_lens(name: Str = "name") -> Lens {
  dish = Plan()
    .show(["id", "name"])
    .rename("name", name)
    .ungroup("pricing", Plan().show(["baht"]))
    .map("options", "id", Plan().show(["id"]), :within_list)
    .filter("on", :differs("false"))

  Plan().map("drinks", "id", dish).map("dishes", "id", dish).compile()
}

const menu = "\u{feff}" + `
  { "dishes": [
      { "name": "\u0e1cัดไทย", "id": 1, "pricing": { "cost": 31, "baht": 60.50 }, "note": "ถั่วแยก" } ,
      { "id": 2, "on": false, "options": [{ "id": 1 }] },
      { "id": 3, "pricing": null, "options": [ { "id": 1, "x": [] }, { "id": 2 } ] }
    ],
    "drinks": [{ "id": 1, "options": [ ] }] }

  `

test "a view and its side record give the menu back" {
  split = menu_lens().forward(menu)
  expect menu_lens().restore(split.view, split.side_record()) == menu
}

test "a damaged side record is refused" {
  lens = menu_lens()
  split = lens.forward(menu)
  record = split.side_record()
  for at in 0..record.size {
    var damaged = copy record
    damaged[at] ^= 1
    expect lens.restore(split.view, damaged) fails BadSideRecord {}
    expect lens.restore(split.view, record[..at]) fails BadSideRecord {}
  }
}

// Gives a record's body the checksum that it would have been saved with.
fn sealed(view: Str, take body: List<u8>) -> List<u8> {
  body.put_le64(xxh.xxh64(body, xxh.xxh64(view, xxh.xxh64(menu_lens().listing()))))
  body
}

fn expect_menu_or_refusal(lens: Lens, view: Str, body: [u8]) {
  restored = lens.restore(view, sealed(view, body)) catch BadSideRecord(_) { return }

  // Some bytes don't matter, such as where a hidden dish would have been in the view.
  expect restored == menu
}

test "a side record with a right checksum and a wrong byte gives the menu or is refused" {
  lens = menu_lens()
  split = lens.forward(menu)
  record = split.side_record()
  body = record[..record.size - 8]
  expect sealed(split.view, body) == record
  for at in 0..body.size {
    expect_menu_or_refusal(lens, split.view, body[..at])

    // The last two are the largest number that a size can be, and the largest that fits a varint.
    wrong = concat([[0, 1, 2, 0x7f, 0x80, body[at] ^ 1], `{[n"`]).map(byte => concat([[byte]]))
      + [concat([[u8(0xff); 7], [0x7f]]), concat([[u8(0xff); 9], [1]])]

    for bytes in wrong {
      expect_menu_or_refusal(lens, split.view, concat([body[..at], bytes, body[at + 1..]]))
    }
  }
}

test "a forged record with wrong bytes or the wrong view gives the menu or fails" (seed: u64) {
  var rng = random.new(seed)
  lens = menu_lens()
  split = lens.forward(menu)
  var body = split.side_record()
  body.truncate(body.size - 8)
  expect_menu_or_refusal(lens, split.view.first_bytes(rng.below(split.view.size)), body)
  for _ in 0..4 {
    body[rng.below(body.size)] = body[rng.below(body.size)]
    expect_menu_or_refusal(lens, split.view, body)
  }
}

test "a side record is refused with another view or lens" {
  split = menu_lens().forward(menu)
  expect menu_lens()
    .restore(split.view.replace("60", "70"), split.side_record()) fails BadSideRecord {}
  expect menu_lens("title").restore(split.view, split.side_record()) fails BadSideRecord {}
  expect split.is_from(menu_lens()) and not split.is_from(menu_lens("title"))
}

test "a side record is refused with a respaced view, or a lens that has gained a preset" {
  dish = Plan().show(["id", "name", "baht"])
  lens = Plan().map("dishes", "id", dish).compile()
  with_preset = Plan().map("dishes", "id", dish.preset("on", "true")).compile()
  split = lens.forward(`{"dishes":[{"id":1,"baht":60}]}`)
  record = split.side_record()
  expect lens.restore(split.view.replace(":", ": "), record) fails BadSideRecord {}
  expect with_preset.restore(split.view, record) fails BadSideRecord {}
  expect "{BadSideRecord {}}" == "the side record is damaged, or is for another view or lens"
  expect not split.is_from(with_preset)
}

test "a side record needs few bytes for a dish, beyond its hidden values" {
  note = `"ถั่วแยก"`
  dishes = List.filled_by(
    1000,
    id => `{ "id": ` + "{id}" + `, "name": "ผัดไทย", "kitchen_note": ` + note + " }",
  )
  split = menu_lens().forward(`{"dishes": [` + dishes.join(",\n    ") + "]}")
  expect split.side_record().size < 1000 * (note.size + 13)
}

// A record's checksum covers the lens's listing, so changing either format would strand saved ones.
test "a record that was saved earlier can still be read" {
  hex = "4c4e5331e439cf576e101cc436000400117b226964223a302c226e6f7465223a307d012c0d7b2264"
    + "6973686573223a5b5d7d240101060000000522e0b88122137b226964223a322c226f6e223a66616c"
    + "73657d03000a0a0000400004003f16050218019d7affc4a212aff1"

  saved = codec.from_hex(hex) else panic("it's hex")
  expect menu_lens().restore(`{"dishes":[{"id":1}]}`, saved)
    == `{"dishes":[{"id":1,"note":"ก"},{"id":2,"on":false}]}`
}
