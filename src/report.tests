test "a share is rounded, but never to 0% or 100%" {
  shown = [0, 1, 5, 3335, 9994, 9999, 10_000].map(
    count => share_of(Integer.from_int(count), Integer.from_int(10_000)).words()
  )
  expect shown == ["0%", "<0.1%", "0.1%", "33.4%", "99.9%", ">99.9%", "100%"]
}
