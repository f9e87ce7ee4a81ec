// Every approval that's been made, on any road.
import fields
import locale
import extra/data_table { DataTable }
import ../../share/units { Miles }
import ../../src/approvals { ShownApproval }
import ./layout { Shell }
import ./wording

type Status = approved | withdrawn

data ApprovalRow {
  id: Text,
  road_id: Text,
  road: Text,
  span: Text,
  length: Miles,
  households: Int,
  at: Moment,
  status: Status,
}

ApprovalRow is fields.Fields

fn ApprovalRow.new(approval: ShownApproval) -> ApprovalRow {
  ApprovalRow {
    id: approval.id,
    road_id: approval.road_id,
    road: approval.road_name,
    span: wording.span(approval.stretch),
    length: approval.stretch.length(),
    households: approval.stretch.households().size,
    at: approval.at,
    status: if approval.withdrawal is none { :approved } else { :withdrawn },
  }
}

view ApprovalsScreen() at "/approvals" in Shell {
  live decided = await Server.approvals.list()
  live rows = @decided.map(approval => ApprovalRow(approval))
  live columns = [
    data_table.column("road", "Road"),
    data_table.column("span", "Stretch"),
    data_table.column("length", "Miles of cable"),
    data_table.column("households", "Households"),
    data_table.column("at", "Approved on"),
    data_table.column("status", "Status"),
  ]
  live table = data_table.table(@rows, row => row.id, @columns)

  <title>"Approvals"</title>
  <main class="flow">
    <header>
      <hgroup>
        <h1>"Approvals"</h1><p>"Each stretch, with the signups that it was approved on."</p>
      </hgroup>
    </header>
    <DataTable table={@table} label="Approved stretches" empty="No stretch has been approved yet.">
      view cell(row, field) {
        match field {
          "road" => <a class="row-link" href="/approvals/{row.road_id}/{row.id}">{row.road}</a>
          "at" => "{locale.moment_date(row.at)}"
          "status" => if row.status == :withdrawn {
            <span class="badge">"Withdrawn"</span>
          } else {
            <span class="badge success">"Approved"</span>
          }
          else => "{@table.cell_text(row, field)}"
        }
      }
    </DataTable>
  </main>
}
