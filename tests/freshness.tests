// Follows README.md's advice for keeping pages fresh, while renders overlap with changes to the
// data.

import tracemap { BudgetedMap, Conflict, InputChanged, Read }

type Pages = BudgetedMap<Text, Int, Text>
type Reading = Read<Text, Int>

data Shop { pages: Pages = Pages.new(budget: 10), price: Int = 10, version: Int = 1 }

// A render that's under way. It has a page once it has read the price.
data Render { reads: List<Reading>, page: Text? = none }

fn Shop.set_price(edit self, price: Int) {
  @price = price
  @version += 1
  @pages.drop_input("product")
}

fn Shop.version_read(self) -> Reading { Reading { input: "version", value: @version } }

fn Shop.begin(self) -> Render {
  Render { reads: [Reading { input: "product", value: 7 }, @version_read()] }
}

fn Shop.read_price(self, edit render: Render) { render.page = "price {@price}" }

fn Shop.store(edit self, render: Render) -> ignorable Bool {
  @pages.insert(render.reads, render.page else panic("a render reads before it's stored")).is_new
}

fn Shop.served(edit self) -> Text? {
  version = @version
  @pages.get(input => if input == "version" { version } else { 7 })?.value
}

test "a page that was being rendered during a drop isn't served, and doesn't block a fresh one" {
  var shop = Shop {}
  var slow = shop.begin()
  shop.read_price(edit slow)

  shop.set_price(12)
  var fresh = shop.begin()
  shop.read_price(edit fresh)

  expect shop.store(slow)
  expect shop.served() is none
  expect shop.store(fresh)
  expect shop.served() == "price 12"
}

// Three requests take turns with a writer. Each takes one step of its render at a time.
type Turn = request(Requester) | write
type Requester = first | second | third

test "however renders and changes overlap, a hit is what would be rendered now" (
  turns: List<Turn>,
) {
  rereads_version = each(false, true)
  var shop = Shop {}, renders = List<Render?>.filled(Requester.all.size, none)
  for turn in turns {
    match turn {
      :write => shop.set_price(shop.price + 1)
      :request(requester) => {
        edit slot = renders[Int(requester)]
        match slot.take() {
          none => slot = shop.begin()
          some(render) if render.page is none => {
            var going = copy render
            shop.read_price(edit going)
            if rereads_version { going.reads.push(shop.version_read()) }
            slot = going
          }
          some(render) => {
            // Only a render that a change has overtaken can be refused.
            _ = shop.store(render) catch refusal {
              expect render.reads[1] != shop.version_read()
              match refusal {
                InputChanged(_) => expect rereads_version
                Conflict(_) => expect not rereads_version
                else => panic("a page that costs 1 fits")
              }
            }
          }
        }
      }
    }

    served = shop.served()
    expect served is none or served == "price {shop.price}"

    // Nothing that's been stored keeps a new render from being served.
    var later = copy shop, render = shop.begin()
    later.read_price(edit render)
    later.store(render)
    expect later.served() == "price {shop.price}"
  }
}
