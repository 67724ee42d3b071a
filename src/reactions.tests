import ./story { tell }

test "the owner of PANTS FOR SALE pauses, and then hangs out some trousers" {
  shops = tell("L", 1).scenes.flat_map(scene => scene.shops)
  robbed = shops.filter(store => store.sign == "PANTS FOR SALE")
  expect robbed[..20].all(store => store.prop is none)
  expect robbed.last()?.prop == :trousers
}
