const home = Endpoint { address: :v4(0x0a00_0001), port: 7777 }

test "a cookie lasts for at least ten minutes, and at most twenty" {
  sealer = Sealer([7; 16])
  given = each(0s, 1s, 10m - 1us, 10m, 1000h)
  cookie = sealer.cookie(home, given)
  expect sealer.accepts_cookie(cookie, home, given + each(0s, 10m))
  expect not sealer.accepts_cookie(cookie, home, given + 20m)
}

test "a cookie is no good from another address, another port or another run" {
  sealer = Sealer([7; 16])
  cookie = sealer.cookie(home, 0s)
  expect not sealer.accepts_cookie(cookie, Endpoint { ..home, address: :v4(0x0a00_0002) }, 0s)
  expect not sealer.accepts_cookie(cookie, Endpoint { ..home, port: 7778 }, 0s)
  expect not Sealer([8; 16]).accepts_cookie(cookie, home, 0s)
}
