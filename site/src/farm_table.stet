// A road's households, to sort and search.
import fields
import locale
import extra/data_table { DataTable, FilterOption }
import ../../share/answers { Answer }
import ../../share/units { Distance }
import ../../src/households { Household }
import ./answer_badge { AnswerBadge }
import ./wording

data FarmRow {
  id: Text,
  road_id: Text,
  name: Text,
  miles: Distance,
  address: Text,
  answer: Answer,
  prospect: Text,
  last_visit: Moment?,
}

FarmRow is fields.Fields

fn FarmRow.new(household: Household) -> FarmRow {
  Household { id, road_id, name, miles, address, answer, prospect, last_visit, .. } = household
  FarmRow {
    id,
    road_id,
    name,
    miles,
    address,
    answer,
    prospect: wording.prospect(prospect),
    last_visit,
  }
}

pub view FarmTable(households: [Household]) {
  live answers = Answer.all.map(answer => FilterOption { value: answer.name, label: answer.label })
  live columns = [
    data_table.column("name", "Household"),
    data_table.column("miles", "Mile"),
    data_table.column("address", "Address"),
    data_table.column("answer", "Answer", options: @answers),
    data_table.column("prospect", "Outlook", sortable: false),
    data_table.column("last_visit", "Last visit"),
  ]
  live rows = households.map(household => FarmRow(household))
  live table = data_table.table(@rows, row => row.id, @columns, default_sort: "miles")

  <DataTable table={@table} label="Households">
    view cell(row, field) {
      match field {
        "name" => <a class="row-link" href="/roads/{row.road_id}/farms/{row.id}">{row.name}</a>
        "answer" => <AnswerBadge answer={row.answer}/>
        "last_visit" => if row.last_visit is some(at) { "{locale.moment_date(at)}" }
        else => "{@table.cell_text(row, field)}"
      }
    }
  </DataTable>
}
