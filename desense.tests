import ./hilltop { hilltop }

with SiteFolder = hilltop()

test "the daemon is told the site's transmitters, and only those that it reports make products" {
  loaded = load_site()
  Keying.keyed.answer_next(Set.of([Text("sheriff"), Text("roads")]))
  expect flag_products(loaded, none).products.map(product => product.frequency_hz) == [154_280_000]
  expect Keying.keyed.calls[0].args.known.keys().sorted() == ["pager", "roads", "sheriff", "taxi"]

  Keying.keyed.answer_next(Set<Text>())
  expect flag_products(loaded, none).products.is_empty()
}
