// Angle brackets that hold only a name and its fields, as in <User(id=7)>, make one collection.
import dumps
import ./sketch { sketch }

expect sketch("<User(name='ed', id=7)>") == `User(name: "ed" | id: 7)`
expect sketch("<User(name='ed', id=7)") == `User(name: "ed" | id: 7)!`
expect dumps.parse("<User(name='ed', id=7)").value().loss() == :cut_off

test "the fields of an assertion's object are found" {
  dump = dumps.parse("expected: <Order[id=7, total=5]> but was: <null>")
  order = dump.value()
  expect order.kind() is :record and order.name() == "Order" and order.is_exact()
  expect order.get("id")?.to_int() == 7 and order.get("total")?.to_int() == 5
}
