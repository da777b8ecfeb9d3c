// Times a day of a delivery app's edits, for many small menus and one chain's. Only the package's
// calls are timed, and the answers are checked. For a shorter day, pass the number of restaurants
// and the number of the chain's dishes.

import lenses { Lens, Plan }
import random
import xxh
import ./restaurant { Edit, Restaurant, Spelling }

fn menu_lens() -> Lens {
  option = Plan().show(["id", "name_th", "extra"]).rename("name_th", "name")
  dish = Plan()
    .show(["sku", "name_th", "baht"])
    .rename("sku", "id")
    .rename("name_th", "name")
    .group("price", ["baht"])
    .map("options", "id", option, :within_list)
    .filter("in_stock", :equals("true"))
    .preset("in_stock", "true")

  section = Plan().show(["id", "title_th"]).rename("title_th", "title").map("dishes", "id", dish)
  Plan().show(["name"]).rename("name", "restaurant").map("sections", "id", section).compile()
}

type Call = forward | side_record | restore | backward_own | backward_anew | apply

// `digest` sums up the answers, so that two builds can be compared.
type Day { times: List<Duration> = List.filled(Call.all.size, 0s), digest: u64 = 0 }

fn Day.time<T, E>(edit self, call: Call, work: fn() -> T fails E) -> T fails E {
  start = Clock.monotonic()
  answer = work()
  @times[Int(call)] += Clock.monotonic() - start
  answer
}

fn Day.serve(edit self, lens: Lens, seed: Int, dish_count: Int) {
  var app = Restaurant(seed)
  var menu = app.open(dish_count)
  var split = @time(:forward, () => lens.forward(menu))
  record = @time(:side_record, () => split.side_record())
  if @time(:restore, () => lens.restore(split.view, record)) != menu { panic("a bad restore") }

  for (kind, spelling) in edits(seed) {
    app.change(kind, spelling)
    edited = app.view(spelling)
    call: Call = if spelling == :own { :backward_own } else { :backward_anew }
    patch = @time(call, () => lens.backward(split, edited))
    menu = @time(:apply, () => patch.apply(menu))
    split = @time(:forward, () => lens.forward(menu))
    @digest +%= u64(patch.rebuilt_size())
  }

  if split.view != app.view(:own) { panic("the edits aren't in the view") }
  @digest = xxh.xxh64(menu, @digest)
}

// A menu's 20 edits, of which half are respelled.
fn edits(seed: Int) -> List<(Edit, Spelling)> {
  var rng = random.new(seed), kinds = List.filled(14, Edit.values)
  kinds.grow_by(5, :arrangement)
  kinds.push(:every_price)
  rng.shuffle(edit kinds)
  List.filled_by(kinds.size, n => (kinds[n], if n % 2 == 0 { Spelling.own } else { :anew }))
}

fn milliseconds(time: Duration) -> Text { (time.float_seconds() * 1000.0).to_fixed(0).pad_start(8) }

fn sizes() -> (Size, Size)? {
  match Env.args() {
    [] => (1000, 100_000)
    [restaurants, dishes] =>
      (try Size.of(try restaurants.to_int()), try Size.of(try dishes.to_int()))
    else => none
  }
}

fn main() -> u8 {
  (restaurant_count, chain_size) = sizes() else {
    Log.line("usage: day [RESTAURANTS DISHES]")
    return 2
  }

  lens = menu_lens()
  var rng = random.new(0), small = Day {}, chain = Day {}
  for seed in 1..=restaurant_count { small.serve(lens, seed, rng.between(50, 400)) }
  chain.serve(lens, 0, max(chain_size, 1))

  Console.print("ms              small   chain")
  var total = 0s
  for call in Call.all {
    (a, b) = (small.times[Int(call)], chain.times[Int(call)])
    Console.print("{call.name.pad_end(13)}{milliseconds(a)}{milliseconds(b)}")
    total += a + b
  }

  Console.print("total        {milliseconds(total)}")
  Console.print("digest {(small.digest ^ chain.digest).hex(16)}")
  0
}
