// The printouts that searches are tried on, wherever they're cut or limited.

// Each has order 1234 for Annabel, and no other.
pub const orders: List<Text> = [
  "Order(id=1234, to='Annabel')",
  "<Order to=Annabel id=1234>",
  "Order \{ id: 1234, to: \"Annabel\" }",
  "[Item(n=1), Order\{to=Annabel, id=1234}]",
  `{"n":1,"id":1234,"to":"Annabel"}`,
]

// Bare pairs only show a cut if they're in a string.
pub const pairs: List<Text> = [
  "id=1234 to=Annabel",
  "12:00:01 INFO saved to='Annabel' id=1234",
  "ts=1 regions=eu,us id=1234 path=a;b to=Annabel",
]
