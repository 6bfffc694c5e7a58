test "each hub has a valid certificate" {
  hub = each(Hub.all)
  expect certificate_for(hub).is_valid(hub)
}

test "a certificate for one hub isn't valid for the other" {
  expect not certificate_for(:front).is_valid(:rear)
}

test "a certificate is refused if a mix is spoiled" {
  var spoiled = certificate_for(:rear)
  spoiled.mixes[Int(each(Measure.all))][31][each(0, 31)] += scale / 10_000
  expect not spoiled.is_valid(:rear)
}

test "a certificate is refused if its root is off by one" {
  var spoiled = certificate_for(:rear)
  spoiled.root[31][31] += 1
  expect not spoiled.is_valid(:rear)
}
