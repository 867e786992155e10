// The students whose paces the coach has saved, so that each has to read the sample only once.
import json { Json }
import storage
import unicode
import ./timing/pace { Pace }

pub data Student { key name: Text, pace: Pace }

data Squad { students: List<Student> = [] }
Squad is Json

live saved = storage.slot("squad", Squad {})

pub live students = @saved.value.students.sorted_by(student => unicode.name_key(student.name))

pub fn Student.is_called(self, name: Str) -> Bool {
  unicode.name_key(@name) == unicode.name_key(name)
}

pub fn remember(name: Str, pace: Pace) {
  @saved.change(squad => {
    squad.students.retain(student => not student.is_called(name))
    squad.students.push(Student { name: unicode.trim(name), pace })
  })
}

pub fn forget(name: Str) {
  @saved.change(squad => squad.students.retain(student => not student.is_called(name)))
}
