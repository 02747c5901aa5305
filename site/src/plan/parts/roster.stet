// Adding, editing and removing singers.
part of plan

pub data TooManySingers {}

// The name is blank, or is someone else's.
pub data BadName {}

// Gives each newcomer an id, in place of the one that they come with.
pub fn Plan.add(edit self, newcomers: [Singer], reach: Reach) {
  claim if fails {
    identical(self, old self)
  } else {
    @choir.singers.size == old @choir.singers.size + newcomers.size
      and @choir.singers[..old @choir.singers.size] == old @choir.singers
  }

  claim if succeeds {
    every at, singer in newcomers {
      spec added = @choir.singers[old @choir.singers.size + at]
      added == Singer { ..singer, id: added.id }
    }
  }

  // The told chart is as it was, and has none of them.
  claim identical(@told, old @told)
  claim if @told is some(told) {
    every at in old @choir.singers.size..@choir.singers.size {
      not told.places.has(@choir.singers[at].id)
    }
  }

  claim @keeps_start_of(old self)

  // A lone newcomer's removal would bring back the usual chart as it was.
  claim if succeeds and newcomers.size == 1 and old @usual_chart() is not none {
    @usual_before(@choir.singers[old @choir.singers.size].id) is some(earlier)
      and identical(earlier, old @usual)
  }

  if @choir.singers.size + newcomers.size > most_singers { fail TooManySingers {} }
  var singers = copy @choir.singers
  for singer in newcomers { singers.push(Singer { ..singer, id: unused_id(singers) }) }
  if not is_sound(singers) { fail BadName {} }
  before = copy self
  @set_day_start_aside()
  @choir.singers = singers
  @follow(:added(reach), before)
  @visit = @visit_since(before)
}

fn unused_id(singers: [Singer]) -> Int {
  var id = 1
  while singers.any(singer => singer.id == id) { id += 1 }
  id
}

// Changes all but whether they're away.
pub fn Plan.update(edit self, changed: Singer) {
  claim if fails {
    identical(self, old self)
  } else {
    @choir.singers.size == old @choir.singers.size and every at, singer in old @choir.singers {
      @choir.singers[at]
        == if singer.id == changed.id {
          Singer { ..changed, is_away: singer.is_away }
        } else {
          singer
        }
    }
  }

  claim identical(@told, old @told) and @keeps_start_of(old self)

  at = @choir.singers.find_where(singer => singer.id == changed.id) else return
  var singers = copy @choir.singers
  singers[at] = Singer { ..changed, is_away: singers[at].is_away }
  if not is_sound(singers) { fail BadName {} }
  before = copy self
  @set_day_start_aside()
  @choir.singers = singers
  @follow(:edited(changed.id), before)
}

pub fn Plan.remove(edit self, id: Int) {
  claim @choir.singers == (old @choir.singers).filter(singer => singer.id != id)

  // They leave the told chart, and nobody else's place on it changes.
  claim (@told is none) == (old @told is none)
  claim if @told is some(told) and old @told is some(before) {
    every other: Int {
      told.places.get(other) == if other == id { none } else { before.places.get(other) }
    }
  }

  claim @keeps_start_of(old self)
  claim if old @usual_before(id) is some(earlier) { identical(@usual, earlier) }

  before = copy self
  @visit = none
  @set_day_start_aside()
  if edit @day_start is some(places) { places.swap_remove(id) }
  if edit @told is some(told) { told.places.swap_remove(id) }
  @choir.singers.retain(singer => singer.id != id)
  @usual.forget(id)
  @today.forget(id)
  @follow(:removed(id), before)
}
