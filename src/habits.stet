// What an alias has seen of a domain that it knows.
import json { Json }

// A habit is two facts: whether the domain has written to this alias, and whether it has moved, by
// writing to the replacement. These names are stored, and the first three are shown to members.
// - `expected` is trusted, but has done neither.
// - `writes_here` still uses this address, so a move waits for it.
// - `moved` used this address, and is no longer waited for.
// - `went_straight` has written only to the replacement.
// - `came_late` has the same facts as `writes_here`, but first wrote once the alias had closed.
//   That move is over, so it's waited for only if the alias is reopened.
pub table Habit | has_written: Bool | has_moved: Bool {
  expected      | false             | false
  writes_here   | true              | false
  moved         | true              | true
  went_straight | false             | true
  came_late     | true              | false
}

pub Habit is Json

// Other claims read those columns as the code does, so these spell them out apart from the table.
claim every habit: Habit {
  habit.has_written == (habit is :writes_here | :moved | :came_late)
}

claim every habit: Habit { habit.has_moved == (habit is :moved | :went_straight) }

// Writing to an alias undoes a domain's move, unless the alias has already closed.
pub fn Habit.after_mail(self, is_closed: Bool) -> Habit {
  if not is_closed { return :writes_here }
  if @has_moved { :moved } else { :came_late }
}

pub fn Habit.after_moving(self) -> Habit {
  if @has_written { :moved } else { :went_straight }
}

// Reopening calls off the move, and remembers just who has written.
pub fn Habit.after_reopening(self) -> Habit {
  if @has_written { :writes_here } else { :expected }
}
