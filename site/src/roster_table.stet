// The students in a round.
import icons { Icon }
import extra/data_table { Column, DataTable }
import widgets/dialog
import ../../src/pairs
import ../../src/roster { Contact, Row }
import ./layout { NameTag }
import ./profile_card { ProfileSummary }

fn contact_columns() -> List<Column> {
  [data_table.column("name", "Student"), data_table.column("email", "Email", cell_class: "address")]
}

fn ranking_columns() -> List<Column> {
  [data_table.column("ranked", "Classmates ranked"), data_table.column("has_backup", "Backup")]
}

// Each table draws its own special cells, and leaves the rest to this.
view UsualCell(table: data_table.table<Row>, student: Row, field: Str) {
  match field {
    "name" => <StudentName student={student}/>
    "has_backup" => if student.has_backup { "On" } else { "Off" }
    else => "{table.cell_text(student, field)}"
  }
}

pub view OpenRoster(number: Int, students: List<Row>) {
  live columns = contact_columns() + ranking_columns() + [data_table.actions_column("Actions")]
  live table = data_table.table(students, student => student.id, @columns, default_sort: "name")

  <DataTable table={@table} label="Students" empty="Nobody has joined yet.">
    view cell(student, field) {
      match field {
        "ranked" if student.ranked == 0 => {
          <span class="badge" class.warning={not student.has_backup}>"None yet"</span>
        }
        "actions" => <TakeOutButton number={number} student={student}/>
        else => <UsualCell table={@table} student={student} field={field}/>
      }
    }
  </DataTable>
}

pub view PairedRoster(number: Int, students: List<Row>, disabled_ids: List<Text>) {
  live columns = contact_columns() + [
    data_table.column("roommate.name", "Roommate", cell_class: "roommate"),
    data_table.column("roommate.email", "Roommate's email", cell_class: "address"),
    data_table.column("pair", "Pair", sortable: false, has_data: false),
  ]
  live table = data_table.table(students, student => student.id, @columns, default_sort: "name")

  <DataTable table={@table} label="Roommates" class="roommates" empty="Nobody was paired.">
    view cell(student, field) {
      match field {
        "name" => <Marked is_disabled={disabled_ids.has(student.id)}>
          <StudentName student={student}/>
        </Marked>
        "roommate.name" if student.roommate is some(roommate) => <Marked
          is_disabled={disabled_ids.has(roommate.id)}
        >
          <NameTag name={roommate.name}/>
        </Marked>
        "pair" => {
          if student.is_ended {
            <span class="badge warning">"Ended"</span>
          } else if student.roommate is some(roommate) {
            <EndPairButton number={number} student={student} roommate={roommate}/>
          }
        }
        else => <UsualCell table={@table} student={student} field={field}/>
      }
    }
  </DataTable>
}

pub view UnpairedRoster(students: List<Row>) {
  live columns = contact_columns() + ranking_columns()
  live table = data_table.table(students, student => student.id, @columns, default_sort: "name")

  <data_table.Table table={@table} label="Unpaired students">
    view cell(student, field) {
      <UsualCell table={@table} student={student} field={field}/>
    }
  </data_table.Table>
  <data_table.Footer table={@table} label="Pages of unpaired students"/>
}

view Marked(is_disabled: Bool, children: view()) {
  <span class="marked">
    children()
    if is_disabled { <span class="badge danger">"Disabled"</span> }
  </span>
}

// A name that opens the student's profile.
view StudentName(student: Row) {
  var is_open = false

  <button class="plain" aria-label="{student.name}'s profile" on.click={@is_open = true}>
    <NameTag name={student.name}/>
  </button>
  if @is_open {
    <dialog.Dialog aria-label="Profile" on.close={@is_open = false}>
      <div class="stack" style.white-space="normal">
        <ProfileSummary name={student.name} profile={student.profile}/>
        <button on.click={@is_open = false}>"Done"</button>
      </div>
    </dialog.Dialog>
  }
}

view TakeOutButton(number: Int, student: Row) {
  action take_out() {
    skip if running

    title = "Take {student.name} out of this round?"
    detail = "They'll be mailed. Their ranking and backup will be deleted, and so will this round's changes to their exclusions. They can join again, unless you replace the code."
    if await dialog.confirm(title, detail: detail, accept: "Take out", is_destructive: true) {
      await Server.roster.take_out(number, student.id)
    }
  }

  <button class="ghost icon" aria-label="Take out {student.name}" on.click={take_out()}>
    <Icon name={icons.user_minus}/>
  </button>
}

view EndPairButton(number: Int, student: Row, roommate: Contact) {
  action end_pair() {
    skip if running

    title = "End the pair of {student.name} and {roommate.name}?"
    detail = "Both will be mailed, and may join another round. In later rounds they'll be former roommates: a backup will never pair them, so they can be paired again only if both rank each other. This can't be undone."
    if await dialog.confirm(title, detail: detail, accept: "End the pair", is_destructive: true) {
      await Server.pairs.end(number, student.id)
    }
  }

  <button class="small" aria-label="End pair for {student.name}" on.click={end_pair()}>
    "End pair"
  </button>
}
