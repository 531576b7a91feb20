// Takes a school through a snapshot, as the engine does.
import bytes
import ./school { Row, SavedSchool, School }

pub fn saved_and_opened(school: School) -> School {
  var opened = SavedSchool.new()
  SavedSchool { school }.each_row(row => {
    opened.restore(bytes.try_decode<Row>(bytes.encode(row)) else panic("unreadable"))
  })

  opened.school
}
