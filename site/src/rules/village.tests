test "different people come, and each asks for something in their size" (seed: u32, turn: Turn) {
  queue = customers(seed, turn)
  expect Set.of(queue.map(customer => customer.villager)).size == queue.size
  expect queue.all(customer => customer.wants.fits(customer.villager.build))
  expect queue.count(customer => customer.wants == :patch) == forecast(turn).menders
  expect queue[0].villager.build == :adult and queue[1].villager.build == :child
}

fn cloak_wear(villager: Villager, zone: Zone, seed: u32) -> List<u8> {
  var found = List<u8>()
  for slot, amount in rubs(seed, 0, villager, :cloak) {
    if Pattern.cloak.shape().cells[slot].zone == zone { found.push(amount) }
  }

  found
}

test "each habit wears the cloth where its warning says" (seed: u32) {
  expect cloak_wear(:osric, :shoulder, seed).all(wear => wear >= 46)
  expect cloak_wear(:osric, :hem, seed).all(wear => 30 <= wear <= 35)
  expect cloak_wear(:maud, :hem, seed).all(wear => wear >= 48)
  expect cloak_wear(:maud, :middle, seed).all(wear => 6 <= wear <= 11)
  expect cloak_wear(:agnes, :hem, seed).all(wear => 20 <= wear <= 23)
  expect Zone.all.any(zone => cloak_wear(:hilda, zone, seed).any(wear => wear > 50))
}

test "a snagger tears one square of a cap, and up to four of a cloak" (seed: u32, turn: Turn) {
  expect rubs(seed, turn, :hilda, :cap).count(wear => 51 <= wear <= 80) == 1
  expect 1 <= rubs(seed, turn, :hilda, :cloak).count(wear => wear > 35) <= 4
}
