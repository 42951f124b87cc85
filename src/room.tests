const ana = Name("Ana")
const beto = Name("Beto")
const caro = Name("Caro")
const dani = Name("Dani")

// Only Ana has a laptop.
fn room_of_four() -> Room {
  var room = Room()
  for name in [ana, beto, caro, dani] { room.check_in(name, name == ana) }
  room
}

test "a group needs two or three different students who are here, and a laptop" {
  var room = room_of_four()
  expect room.seat(1, [ana]) fails :not_a_group
  expect room.seat(1, [ana, beto, ana]) fails :not_a_group
  expect room.seat(1, [ana, beto, caro, dani]) fails :not_a_group
  expect room.seat(1, [ana, Name("Eva")]) fails :absent(_)
  expect room.seat(1, [beto, caro]) fails :no_laptop

  room.set_spares(1)
  room.seat(1, [beto, caro])
  expect room.unseated() == [ana, dani] and room.free_spares() == 0 and room.free_desk() == 2
}

test "a request holds both ways until it's dropped" {
  var room = room_of_four()
  room.keep_apart(beto, ana)
  expect room.seat(1, [ana, caro, beto]) fails :kept_apart
  room.drop_request(ana, beto)
  room.seat(1, [ana, caro, beto])
  expect room.drop_request(ana, beto) fails :no_request
}

test "a new request parts two who are together" {
  var room = room_of_four()
  room.seat(1, [ana, beto, caro])
  room.keep_apart(ana, beto)
  expect room.unseated() == [beto, dani]
}

test "the rest of a trio keep their desk, unless the laptop left" {
  var room = room_of_four()
  room.seat(7, [ana, beto, caro], is_pinned: true)
  if each(true, false) {
    room.check_out([beto])
    expect room.groups
      == [Group { desk: 7, members: [ana, caro], is_pinned: true, uses_spare: false }]
  } else {
    room.check_out([ana])
    expect room.unseated() == [beto, caro, dani]
  }
}

test "a group whose laptop dies takes a spare, and a pinned group gives its spare up last" {
  var room = room_of_four()
  room.set_spares(2)
  room.seat(1, [ana, beto])
  room.seat(2, [caro, dani], is_pinned: true)
  room.check_in(ana, false)
  expect room.unseated().is_empty() and room.free_spares() == 0

  room.set_spares(1)
  expect room.unseated() == [ana, beto]
}
