// Nothing that lies wholly within a stack frame is picked as the printed object.
import dumps

test "the object is picked, and not a frame of the trace under it" {
  dump = dumps.parse(
    "12:00 ERROR saving Order(id=7)\n\tat com.example.service.OrderService.save(OrderService.java:42)\n\t... 12 more"
  )
  order = dump.value()
  expect order.kind() is :record and order.name() == "Order" and order.get("id")?.to_int() == 7
  expect dump.root().children().any(child => child.source().ends_with("(OrderService.java:42)"))
}

test "the root stands in if there are only frames" {
  text = "ERROR boom\n\tat a.b.Shop.save(Shop.java:42)"
  expect dumps.parse(text).value().source() == text
}

test "an object that only starts in a frame is picked" {
  dump = dumps.parse("Error: boom\n    at main (/app/shop.js:3:4) \{\n  code: 'X'\n}")
  code = try dump.value().get("code")
  expect dump.value().kind() is :map and code.kind() is :string and code.text() == "X"
}
