import ./geometry { point }
import ./shave { seated }

test "the blade cuts a lock at the height where it meets it" {
  follicle = Follicle(point(0, 0), point(0, -1), 30_000)
  expect stump_left(follicle, 30_000, point(10, -120)) == 12_000
  expect stump_left(follicle, 30_000, point(-10, -30)) == 0
  for miss in [point(16, -120), point(0, -270), point(0, -400), point(0, 100)] {
    expect stump_left(follicle, 30_000, miss) is none
  }
}

test "the blade cuts a cowlick where it meets it too, but takes 40 paces from near its tip" {
  follicle = seated(:tuft).comet.follicles.first_where(it => it.is_cowlick) else panic("he has one")
  stumps = [30, 100, 158, 165].map(
    height => stump_left(follicle, 16_000, follicle.stem(height * per_pace + 50).to)
  )
  expect stumps.map(it => it.map(stump => stump / per_pace)) == [0, 100, 120, none]
  expect stump_left(follicle, 999, follicle.root) is none
}
