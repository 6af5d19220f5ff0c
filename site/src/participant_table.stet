// Everyone whose application has been answered, and where a researcher records who came.
import calls
import fields
import extra/data_table { DataTable }
import /share/money { Money }
import ../../src/applicants { Applicant }
import ./answer_parts { TurnDownButton }
import ./application_parts { tone }
import ./move_button { MoveButton }
import ./wording

// What the table sorts and searches by.
data Line {
  id: Text,
  name: Text,
  email: Text,
  session: Moment?,
  status: Text,
  note: Text,
  pay: Money,
}

Line is fields.Fields

// Someone who missed a session and applied again has a line for each.
fn id_of(applicant: Applicant) -> Text {
  "{applicant.standing.volunteer_id} {applicant.standing.attempt}"
}

fn line_for(applicant: Applicant) -> Line {
  Line {
    id: id_of(applicant),
    name: applicant.name,
    email: applicant.email,
    session: applicant.booked.map(slot => slot.day.at(slot.time)),
    status: wording.status(applicant.standing.status),
    note: applicant.note,
    pay: applicant.pay,
  }
}

pub view ParticipantTable(answered: List<Applicant>) {
  live columns = [
    data_table.column("name", "Name"),
    data_table.column("email", "Email"),
    data_table.column("session", "Session", searchable: false),
    data_table.column("status", "Status", filter: true),
    data_table.column("note", "Their note", sortable: false, cell_class: "wrap"),
    data_table.column("pay", "Pay"),
    data_table.actions_column("Actions", width: 190),
  ]
  live table =
    data_table.table(answered.map(line_for), line => line.id, @columns, default_sort: "session")

  <DataTable table={@table} label="Participants" empty="You haven't accepted anyone yet.">
    view cell(line, field) {
      applicant = answered.first_where(it => id_of(it) == line.id) else return
      match field {
        "name" | "email" => <span class="typed">"{@table.cell_text(line, field)}"</span>
        "session" => if applicant.booked is some(slot) {
          <span class="when">{wording.slot(slot)}</span>
        }
        "status" => <Status applicant={applicant}/>
        "pay" => "{wording.pay(line.pay)}"
        "actions" => <Actions applicant={applicant} when={which_session(applicant, answered)}/>
        else => "{@table.cell_text(line, field)}"
      }
    }
  </DataTable>
}

view Status(applicant: Applicant) {
  live status = applicant.standing.status

  <span class="badge {tone(@status)}">{wording.status(@status)}</span>
  if applicant.has_clash {
    " " <span class="badge danger">"Now clashes with another study"</span>
  }
}

// Ends a button's label, to tell apart one person's lines.
fn which_session(applicant: Applicant, all: [Applicant]) -> Text {
  slot = applicant.booked else return ""
  lines = all.count(it => it.standing.volunteer_id == applicant.standing.volunteer_id)
  if lines > 1 { " on {wording.slot(slot)}" } else { "" }
}

view Actions(applicant: Applicant, when: Str) {
  live decision = calls.deciding_on(applicant.standing)
  live status = applicant.standing.status

  if @status is not :accepted | :attended | :missed { return }
  if not applicant.has_begun {
    <MoveButton applicant={applicant}/>
    <TurnDownButton applicant={applicant} verb="Unbook"/>
    return
  }

  <div class="segmented" role="group" aria-label="Did {applicant.name} come{when}?">
    <button
      class="small"
      aria-label="{applicant.name} came{when}"
      aria-pressed={@status is :attended}
      on.click={await Server.applicants.record_attendance(@decision.seen, true)}
    >
      "Came"
    </button>
    <button
      class="small"
      aria-label="{applicant.name} missed it{when}"
      aria-pressed={@status is :missed}
      on.click={await Server.applicants.record_attendance(@decision.seen, false)}
    >
      "Missed it"
    </button>
  </div>
}
