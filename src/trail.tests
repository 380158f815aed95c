import ./samples { sighting }

fn Trail.list(edit self, sightings: [Sighting?], newcomers: [Sighting] = []) -> News {
  var news = News {}
  findings = sightings.map(sighting => if sighting is some(seen) {
    Finding.listed(seen)
  } else {
    :not_found
  })

  @update(findings, newcomers, edit news)
  news
}

// Takes in a listing that shows every known file as it was.
fn Trail.list_again(edit self, newcomers: [Sighting] = []) {
  _ = @list(@files.map(file => some(file.seen)), newcomers)
}

fn settled(sightings: [Sighting]) -> Trail {
  var trail = Trail {}
  trail.list_again(sightings)
  trail.list_again()
  trail
}

test "a file isn't read until a second listing has looked for older ones" {
  var trail = Trail {}
  trail.list_again([sighting(:live, "new")])
  expect trail.next_to_read() is none

  trail.list_again([sighting(:numbered(1), "old")])
  expect trail.next_to_read() is none

  trail.list_again()
  expect trail.next_to_read() == 0 and trail.files[0].seen.name == "old"
}

test "a missing file holds up the newer ones until it's missed again" {
  var trail = settled([sighting(:numbered(1), "old"), sighting(:live, "new")])
  expect trail.list([none, trail.files[1].seen]) == News {}
  expect trail.next_to_read() is none

  expect trail.list([none, trail.files[1].seen]) == News { lost_bytes: 3 }
  expect trail.next_to_read() == 0 and trail.files[0].seen.name == "new"
}

test "a file is only complete once a newer one has something in it" {
  expect not settled([sighting(:numbered(1), "old"), sighting(:live, "")]).files[0].is_complete
  expect settled([sighting(:numbered(1), "old"), sighting(:live, "new")]).files[0].is_complete
}

test "an older file that turns up after a newer one was begun isn't read" {
  var trail = settled([sighting(:live, "new", read: 1)])
  trail.list_again([sighting(:numbered(1), "old")])
  trail.list_again()
  expect trail.files[0].role is :late and trail.next_to_read() == 1
}

test "a file that goes before its writer was seen to leave it makes a gap" {
  var trail = settled([sighting(:live, "read", read: 4)])
  _ = trail.list([none])
  expect trail.list([none]) is News { gap: some(:in_file), lost_bytes: 0, .. }
}

test "an older file still goes first if the newer one is missing when it's met" {
  var trail = Trail {}
  trail.list_again([sighting(:live, "new")])
  _ = trail.list([none], [sighting(:stamped("1"), "old")])
  _ = trail.list([sighting(:stamped("2"), "new")], [sighting(:stamped("1"), "old")])
  expect trail.files.map(file => file.seen.name) == ["old", "new"]
}

test "without a birth time, a short file that has grown has to settle again" {
  var trail = settled([sighting(:live, "a")])
  _ = trail.list([sighting(:live, "a 27")])
  expect trail.next_to_read() is none
  trail.list_again()
  expect trail.next_to_read() == 0
}

test "a held file that's deleted makes a gap unless a listing has shown what came next" {
  is_listed_again = each(true, false)
  var trail = settled([sighting(:stamped("1"), "held")])
  trail.files[0].handle = Handle(1)
  trail.list_again([sighting(:live, "")])
  if is_listed_again { trail.list_again() }

  var news = News {}
  for _ in 0..2 {
    trail.update([:only_held(trail.files[0].seen), :listed(trail.files[1].seen)], [], edit news)
  }

  expect news.gap == if is_listed_again { none } else { :after_file }
}
