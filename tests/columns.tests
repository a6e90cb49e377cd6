// In the text before a printout or the fields, a | ends a column.
import dumps
import ./found { having, lines, named }
import ./sketch { sketch }

test "a record after a column has its own name" {
  dump = dumps.parse("12:00:01|INFO|Order(id=7)")
  expect dump.value().kind() is :record and dump.value().name() == "Order"
  expect dump.value().is_exact()

  nlog = "2027-01-09 12:00:01.1234|INFO|Shop|Order \{ Id = 7 }"
  expect lines(having(nlog, "Id", "7", name: "Order")) == "1"
}

expect lines(named("INFO|Shop.Order|User(id=7)", "User")) == "1"
expect named("INFO|Shop.Order|User(id=7)", "Order").is_empty()

test "fields may start right after a column" {
  (key, value) = each(("id", "7"), ("n", "1"))
  expect lines(having("12:00:01|INFO|id=7 n=1", key, value)) == "1"
}

expect sketch("T(flags=READ|WRITE)") == "T(flags: 'READ|WRITE')"
expect sketch("<Perm.R|W: 6>") == "Perm.R|W(6)"
