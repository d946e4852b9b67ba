import ./reading_helpers { understood }
import ./records { Room }

test "numbers and their words keep their other meanings" {
  expect understood(each("A zero emission shuttle", "Among others we have a shuttle"))
    == "has airport shuttle"
  expect understood("Room 4 boasting queen beds").starts_with("has 1 queen bed")

  rooms: List<Room> = [Room { name: "2nd Floor Double" }, Room { name: "3rd Floor Double" }]
  expect understood("Our 2nd floor rooms have a TV", Hotel { name: "Inn", rooms })
    == "has tv, in 2nd Floor Double"
}
