// A search finds each collection that matches once, in the order of the text.
import ./helpers/found { having, lines, named, shown }

const cut_and_whole = "12:00:01 ERROR lost Order(id=7, to='Smi⏎12:00:02 INFO saved⏎Order(id=8,⏎      to='Ann')⏎WARN: slow"

test "a name finds the cut record and the whole one, each on its own line" {
  orders = named(cut_and_whole, "Order")
  expect shown(orders) == ["1 Order(id=7, to='Smi⏎", "3 Order(id=8,⏎      to='Ann')"]
  expect orders[0].node().loss() == :cut_off and orders[1].node().is_exact()
}

const with_fields =
  "12:00:01 INFO [trace=a, span=b] saved user=ann order=Order(id=7) n=2⏎⇥at a.Order(Order.java:4)"

test "a record in the fields is found once, and a frame isn't found" {
  [order] = named(with_fields, "Order") else panic("not one match")
  expect order.is_sure and order.node().get("id")?.to_int() == 7
  expect order.node().key()?.text() == "order"
}

const spellings = "INFO [com.x.Order@1b6d[id=7], #<Shop::Order id: 70>, OrderItem(id=7), Order(id='7', next=Order(id=7.0))]"

test "a name stands in the collection's as a whole word" {
  expect shown(named(spellings, "Order")) == [
    "1 com.x.Order@1b6d[id=7]",
    "1 #<Shop::Order id: 70>",
    "1 Order(id='7', next=Order(id=7.0))",
    "1 Order(id=7.0)",
  ]

  expect named("INFO [Order2(1), My_Order(1), Orderé(1), éOrder(1), order(1)]", "Order").is_empty()
  expect shown(named("Orders.Order(1) x.Order(2)", "Order")).size == 2
  expect shown(named("ax.x.x(1) x.y(2)", "x.x")) == ["1 ax.x.x(1)"]
}

expect shown(named("INFO T(1) a=T(2,⏎ T(3))⏎ \{T(4): T(5)}⏎⏎␛[1mT␛[0m(6)⏎INFO⏎<T(7)>", "T"))
  == ["1 T(1)", "1 T(2,⏎ T(3))", "2 T(3)", "3 T(4)", "3 T(5)", "5 T(6)", "7 <T(7)>"]

test "only what's wholly within a frame is skipped" {
  expect named("⇥at T(1) a=T(2)⏎⇥at T(3⏎", "T").is_empty()
  expect shown(named("INFO a=T(1⏎⇥at T(2)⏎", "T")) == ["1 T(1⏎⇥at T(2)⏎"]
  expect shown(named("INFO⏎  at T(1,⏎ 2)", "T")) == ["2 T(1,⏎ 2)"]
}

expect shown(named("INFO Task(note=1) call Bo)", "Task")) == ["1? Task(note=1)"]

test "a name that may have been cut is only possible" {
  ending = each("", "⏎", "...", "... (truncated)⏎", " [truncated 9 chars]", "...em id=7>")
  expect named("INFO <Order{ending}", "Order").map(it => it.is_sure) == [false]
  expect named("INFO <Order::It{ending}", "Order").map(it => it.is_sure) == [true]
}

test "a name is sure if something shows where it ends" {
  text = each("<Order>", "<Order ...>", "<Order id", "Order(", "<Order(", "Order(...)")
  expect named("INFO {text}", "Order").map(it => it.is_sure) == [true]
}

expect shown(having(cut_and_whole, "id", "7", name: "Order")) == ["1 Order(id=7, to='Smi⏎"]

test "the fields count as a collection" {
  expect shown(having(with_fields, "user", "ann")) == ["1 user=ann order=Order(id=7) n=2"]
  expect shown(having(with_fields, "trace", "a")) == ["1 [trace=a, span=b]"]
  expect shown(having("ts=1 id=7⏎⇥at a.B.c(B.java:4)", "id", "7")) == ["1 ts=1 id=7"]
  expect having(with_fields, "user", "ann", name: "Order").is_empty()
}

test "a value is compared by its text" {
  java = "1 com.x.Order@1b6d[id=7]"
  quoted = "1 Order(id='7', next=Order(id=7.0))"
  expect shown(having(spellings, "id", "7", name: "Order")) == [java, quoted]
  expect shown(having(spellings, "id", "7")) == [java, "1 OrderItem(id=7)", quoted]
}

test "a key is looked up as get does" {
  expect lines(having("INFO \{:id=>7}⏎INFO #<T @id=7>⏎INFO Array⏎(⏎ [id] => 7⏎)", "id", "7"))
    == "1 2 3"
  expect having("INFO T(id=8, id=7)", "id", "7").is_empty()
}

expect shown(having("INFO T(id=7) id=7 a=T(id=7)⏎ T(id=7)", "id", "7"))
  == ["1 T(id=7)", "1 id=7 a=T(id=7)", "1 T(id=7)", "2 T(id=7)"]

test "bare pairs are found once, and by the keys that are outside the fields too" {
  expect lines(having(each("id=7", " id=7⏎", "id=7⏎id=7", "id = 7", "id = 7 n=1"), "id", "7"))
    == "1"
  expect shown(having("ts=1 n=2⏎id=7", "id", "7")) == ["1 ts=1 n=2⏎id=7"]
  expect having("ts=1⏎⇥at a.B.c(B.java:4), id=7", "id", "7").is_empty()

  // The whole text's reading is that ts is "1 n=2".
  expect having("ts=1 n=2⏎id=7", "ts", "1 n=2").is_empty()
}

test "a match is possible if its value, its key or its collection is cut or guessed" {
  expect lines(having("INFO T(id=7", "id", "7")) == "1?"
  expect lines(having("INFO T(to='O'Brien')", "to", "O'Brien")) == "1?"
  expect lines(having("INFO \{'O'Brien': 7}", "O'Brien", "7")) == "1?"
  expect lines(having("INFO \{'id'...: 7}", "id", "7")) == "1?"
  expect lines(having("INFO \{x, id=7}", "id", "7")) == "1?"
  expect lines(having("INFO T(a=[[1, ...]])", "a", "[[1, ...]]")) == "1?"
}

test "a guess elsewhere leaves a match sure" {
  expect lines(having("INFO \{x, a=T(id=7, to=Smith, John)}", "id", "7")) == "1"
  expect lines(having("INFO T(a=lost T(1) again)", "a", "lost T(1) again")) == "1"
}
