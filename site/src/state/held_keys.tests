// A page test can't choose a keyboard's layout, so these make up the events.

test "C combs wherever a layout puts it, with or without Caps Lock" {
  place = "ABCDEFGHIJKLMNOPQRSTUVWXYZ"[each(0..26)]
  expect key_for(KeyEvent { key: each("c", "C"), code: "Key{Char(place)}" }) == :comb
}

test "a layout that has no C combs with the key in its usual place" {
  expect key_for(KeyEvent { key: "ψ", code: "KeyC" }) == :comb
}

test "WASD keeps its shape on a French keyboard" {
  expect key_for(KeyEvent { key: "z", code: "KeyW" }) == :up
  expect key_for(KeyEvent { key: "w", code: "KeyZ" }) is none
}
