import ./factory

fn is_refused(texts: [Str]) -> Bool {
  refuse(factory.read_namesakes(texts)) catch _ { return true }
  false
}

const received = "2026-03-02 08:00,receive,,heap,5,A,\n"

expect is_refused([received, "", "2026-03-02T08:00:00,receive,,heap,5,A,0"])
expect is_refused([received + received, received])

test "a delivery is no copy if it differs in any way, or is in the same book" {
  other = each(
    "2026-03-02 08:00:00.0000001,receive,,heap,5,A,",
    "2026-03-02 08:00,receive,,shelf,5,A,",
    "2026-03-02 08:00,receive,,heap,6,A,",
    "2026-03-02 08:00,receive,,heap,5,a,",
    "2026-03-02 08:00,receive,,heap,5,A,1",
  )
  expect not is_refused([received + received, other])
}
