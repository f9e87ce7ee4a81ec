// A canvasser's round: every undecided household, with those that matter most at the top.
import fields
import icons { Icon }
import locale
import extra/data_table { DataTable }
import ../../share/answers { Answer }
import ../../share/outlook
import ../../share/units { Distance, Hundredths }
import ../../src/households { Door, Round }
import ./answer_badge { AnswerBadge }
import ./layout { Shell }
import ./wording

// A search reads a row's fields, and not its cells, so the badges' words are fields too.
data DoorRow {
  id: Text,
  road_id: Text,
  name: Text,
  road: Text,
  miles: Distance,
  gain: Hundredths?,
  gain_label: Text,
  neighbors: Text,
  answer: Answer,
  answer_label: Text,
  phone: Text,
  last_visit: Moment?,
}

DoorRow is fields.Fields

fn DoorRow.new(door: Door, round: Round) -> DoorRow {
  households.Household { id, road_id, name, miles, answer, phone, last_visit, .. } = door.household
  (road, gain) = (door.road_name, door.gain)
  branches = round.branches.get(road_id) else panic("a round has each door's road")
  opened = door.carries_to.map(end => outlook.opened_at(end, branches)) else []
  neighbors = wording.neighbors(road, door.neighbors, opened)
  gain_label = gain.map(added => "+{added} mi") else ""
  DoorRow {
    id,
    road_id,
    name,
    road,
    miles,
    gain,
    gain_label,
    neighbors,
    answer,
    answer_label: answer.label,
    phone,
    last_visit,
  }
}

view DoorsScreen() at "/doors" in Shell {
  live round = await Server.households.undecided()
  live rows = @round.doors.map(door => DoorRow(door, @round))
  live columns = [
    data_table.column("name", "Household"),
    data_table.column("gain", "A yes adds", cell_class: "card-top", also_shows: ["gain_label"]),
    data_table.column("neighbors", "Brings fiber to", sortable: false, cell_class: "wrap"),
    data_table.column("road", "Road", filter: true),
    data_table.column("miles", "Mile"),
    data_table.column("answer", "Answer", cell_class: "wide-only", also_shows: ["answer_label"]),
    data_table.column("phone", "Phone", sortable: false, cell_class: "wide-only"),
    data_table.column("last_visit", "Last visit"),
  ]
  live table = data_table.table(@rows, row => row.id, @columns)

  <title>"Doors to knock on"</title>
  <main class="flow">
    <header>
      <hgroup>
        <h1>"Doors to knock on"</h1>
        <p>"Every undecided household, starting with those whose yes adds the most line."</p>
      </hgroup>
    </header>
    <DataTable table={@table} label="Undecided households" empty="Nobody is left to ask.">
      view cell(row, field) {
        match field {
          "name" => <a class="row-link" href="/roads/{row.road_id}/farms/{row.id}">{row.name}</a>
          "gain" => if row.gain is not none {
            <span class="badge warning"><Icon name={icons.star}/>{row.gain_label}</span>
          }
          "answer" => <AnswerBadge answer={row.answer}/>
          "last_visit" => if row.last_visit is some(at) { "{locale.moment_date(at)}" }
          else => "{@table.cell_text(row, field)}"
        }
      }
    </DataTable>
  </main>
}
