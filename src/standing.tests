const noon = Moment.epoch() + 1000h

fn posts_aged(ages: [Duration]) -> List<Post> {
  ages.map(age => Post { author_id: "ann", text: "Hello", posted_at: noon - age })
}

test "a thread is quiet from the moment that its two days are up" {
  expect standing_of(:open, posts_aged([100h, 48h - 1ms]), noon) is :active
  expect standing_of(:open, posts_aged([100h, 48h]), noon) is :quiet
}

test "a clock that was set back doesn't hide a recent post" {
  expect standing_of(:open, posts_aged([1h, 100h]), noon) is :active
  expect standing_of(:open, posts_aged([-100h]), noon) is :active
  expect silent_since(posts_aged([1h, 100h])) == noon - 1h
}
