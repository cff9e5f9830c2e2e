fn host(people: People, guest_room: GuestRoom) -> Home {
  Home { people, guest_room, is_host: true }
}

test "a newcomer who takes the last places fits, and one more person doesn't" {
  homes = [host(4, 5), host(2, 20)]
  expect spare_room(homes) == 3
  expect with_newcomer(homes, host(3, 20)) is :fits
  expect with_newcomer(homes, host(4, 20)) is :circle_is_full
}

test "the newcomer's home has to hold everyone else, but not themselves" {
  homes = [host(4, 20), host(2, 20)]
  expect with_newcomer(homes, host(5, 6)) is :fits
  expect with_newcomer(homes, host(5, 5)) is :own_home_too_small
}

test "an excused household's people count, but its home doesn't" {
  homes = [host(4, 5), Home { people: 2, guest_room: 0, is_host: false }]
  expect with_newcomer(homes, host(3, 6)) is :fits
  expect with_newcomer(homes, host(3, 5)) is :own_home_too_small
  expect with_newcomer(homes, host(4, 6)) is :circle_is_full
}

test "a circle that's already crowded takes nobody" {
  homes = [host(4, 1), host(2, 20)]
  expect not is_roomy(homes) and spare_room(homes) == -1
  expect with_newcomer(homes, host(1, 200)) is :circle_is_full
}

test "the spare room is the largest household that the hosts could take" (
  others: List<Home>,
  people: People,
) {
  homes = others + [host(2, 60)]
  guest = Home { people, guest_room: 0, is_host: false }
  expect (with_newcomer(homes, guest) is :fits) == (people <= spare_room(homes))
}
