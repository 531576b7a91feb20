// Proves that a tablet's replies don't give away what's only for teachers, and that no report shows
// a removed pupil. Nothing calls this.
import ./commands { Command }
import ./pupil { Pupil }
import ./queries { Query }
import ./refusal { Refusal }
import ./reply { Reply }
import ./school { School }

// Two schools give a tablet the same reply or refusal, however their other pupils differ, and
// whatever this pupil's ratings in each type are. Of their assignments, it matters only which are
// unfinished, and whether the open item is assigned.
pub fn keeps_reports_from_tablets(edit one: School, edit other: School, command: Command) -> Bool
    fails nothing {
  proved require identical(one.kinds, other.kinds) and one.clock == other.clock
  proved require command is :next(name, _, _) | :answer(name, _, _)
    and differ_only_in_reports(one.pupils.get(name), other.pupils.get(name))
  claim result

  response_to_command(edit one, command) == response_to_command(edit other, command)
}

spec fn differ_only_in_reports(one: Pupil?, other: Pupil?) -> Bool {
  a = one else return other is none
  b = other else return false
  a.rating == b.rating
    and a.step == b.step
    and a.tally == b.tally
    and identical(a.history, b.history)
    and a.served_count == b.served_count
    and a.open_item == b.open_item
    and a.purpose == b.purpose
    and a.assignments.unfinished_kinds() == b.assignments.unfinished_kinds()
}

type Response = answered(Reply) | refused(Refusal)

fn response_to_command(edit school: School, command: Command) -> Response {
  :answered(commands.run(edit school, command) catch refusal { return :refused(refusal) })
}

// Two schools with the same roll and types give the same reports, whoever was removed from either.
pub fn keeps_leavers_from_reports(one: School, other: School, query: Query) -> Bool fails nothing {
  proved require identical(one.pupils, other.pupils) and identical(one.kinds, other.kinds)
  claim result

  response_to_query(one, query) == response_to_query(other, query)
}

fn response_to_query(school: School, query: Query) -> Response {
  :answered(queries.run(school, query) catch refusal { return :refused(refusal) })
}
