import ./model { model_from }

test "the nearest gauges are those that the files' links give" (seed: u64) {
  model = model_from(seed)
  net = model.network()
  for place in model.places() {
    expect nearest(net, model.stop(net, place))
      == model.nearest(place).map(gauge => model.stop(net, gauge)).sorted()
  }
}
