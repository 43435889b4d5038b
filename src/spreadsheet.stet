// A closed round's result, as a file for the office's other systems.
import csv
import error
import server/backend { Staff }
import server/http { Request }
import server/sheets
import server/verbs { Verbs }
import ./roster { Row }
import ./state { database }

pub fn add_route(edit router: backend.Router) {
  router.read("GET /rounds/:number/roommates.csv", download)
}

fn download(staff: Staff, request: Request, number: Int) -> http.Response {
  database.read(request, db => {
    if db.rounds.get(number)?.outcome is none { fail error.not_found() }
    sheets.download("roommates.csv", sheet_of(roster.rows(db, staff, number)))
  })
}

fn sheet_of(students: [Row]) -> csv.Writer {
  var sheet = csv.Writer.for_people(',', [:words, :words, :words, :words, :words])
  sheet.write_row(["Student", "Email", "Result", "Roommate", "Roommate's email"])
  for student in students.sorted_by(row => row.name[..]) {
    sheet.write_row(match student.roommate {
      some(_) if student.is_ended => [student.name, student.email, "ended", "", ""]
      some(roommate) => [student.name, student.email, "paired", roommate.name, roommate.email]
      none => [student.name, student.email, "unpaired", "", ""]
    })
  }

  sheet
}
