// What has to be true of a choir's list of singers, whether it was typed, pasted or saved.
import unicode
import ./risers { most_columns, most_rows }
import ./singer { Singer }

pub const most_singers = most_rows * most_columns
pub const too_many_singers = "A choir can have up to {most_singers} singers."

// A name with no spaces round it, and just one between its words.
pub fn tidy_name(name: Str) -> Text { unicode.trim(name).words().list().join(" ") }

// Two names are the same if they differ only in case, in spacing or in how an accent was typed.
pub fn name_key(name: Str) -> Text { unicode.name_key(tidy_name(name)) }

// Two singers can't share a name, since a flag or a move would then be about either of them.
pub spec fn is_roster(singers: [Singer]) -> Bool {
  singers.size <= 120
    and (every singer in singers {
      0 <= singer.id < 1_000_000_000 and not name_key(singer.name).is_empty()
    })
    and every later in 0..singers.size {
      every earlier in 0..later {
        singers[earlier].id != singers[later].id
          and name_key(singers[earlier].name) != name_key(singers[later].name)
      }
    }
}

pub fn is_sound(singers: [Singer]) -> Bool {
  claim result == is_roster(singers)

  if singers.size > most_singers { return false }
  keys = singers.map(singer => name_key(singer.name))
  for at, singer in singers {
    if not (0 <= singer.id < 1_000_000_000) or keys[at].is_empty() { return false }
    if singers[..at].any(earlier => earlier.id == singer.id) or keys[..at].has(keys[at]) {
      return false
    }
  }

  true
}
